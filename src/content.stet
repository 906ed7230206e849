// What one field of one record holds.
import ./names { Country, Name, Tag }
import ./passage { Passage, Wording }

// A record's type and its id. In JSON it's written as "item/sword".
pub type RecordKey = (Name, Name)

pub fn key_text(key: RecordKey) -> Text { "{key.0}/{key.1}" }

pub fn parse_key(text: Str) -> RecordKey? {
  (type_name, id) = text.cut('/')
  (try Name.of(type_name), try Name.of(try id))
}

// Which copy of each record is read: the one that the public gets, or its draft. A record whose
// type has no drafts is the same in both.
pub type Edition = public | drafts

// Where one field of one record is stored: its type, the field's name and the record's id. The
// field comes before the id so that all of a field's rows are together. A new definition can then
// ask whether a field has content, and a deletion can remove it, without visiting each record.
pub type Place = (Name, Name, Name)

pub fn place_of(key: RecordKey, field: Name) -> Place {
  claim record_at(result) == key and result.0 == key.0 and result.1 == field

  (key.0, field, key.1)
}

pub fn record_at(place: Place) -> RecordKey { (place.0, place.2) }

pub type Value = text(Text) | integer(Int) | boolean(Bool) | references(List<RecordKey>)

pub data Regional { default: Value? = none, by_country: Map<Country, Value> = Map() }

// The case follows from what the field varies by.
pub type Content = fixed(Value) | regional(Regional) | translatable(Passage)

pub spec fn thawed(row: Frozen<Content>?) -> Content? { row.map(it => it.value) }

pub spec fn wording_in(content: Content?, tag: Tag) -> Wording? {
  if content is some(:translatable(passage)) { passage.wordings.get(tag) } else { none }
}

pub fn Content.is_empty(self) -> Bool {
  match self {
    :fixed(_) => false
    :regional(regional) => regional.default is none and regional.by_country.is_empty()
    :translatable(passage) => passage.wordings.is_empty()
  }
}

// Roughly how many bytes it takes, for a record's quota.
pub fn Content.weight(self) -> Int {
  var total = 0
  match self {
    :fixed(value) => total += value.weight()
    :regional(regional) => {
      if regional.default is some(value) { total += value.weight() }
      for _, value in regional.by_country { total += value.weight() }
    }
    :translatable(passage) => for _, wording in passage.wordings {
      total += wording.text.size + 32 * wording.lineage.size
    }
  }

  total
}

pub fn Value.weight(self) -> Int {
  match self {
    :text(text) => text.size
    :integer(_) | :boolean(_) => 8
    :references(keys) => keys.sum(key => key.0.size + key.1.size + 32)
  }
}

expect parse_key("item/sword") == ("item", "sword")

expect ["", "item", "item/", "/sword", "item/a/b", "Item/sword"].all(
  text => parse_key(text) is none
)
