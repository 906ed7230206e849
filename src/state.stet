// The stored data, and how to look things up in it. store_rules.stet says how it may change.
part store_rules

import server/saved_state { Tx }
import server/store
import ./content { Content, Place, RecordKey, place_of, record_at, thawed }
import ./names { Country, Name, Tag }
import ./rights { Rights }
import ./schema { ContentType }

// `fallbacks` is the rest of the locale's chain, in order. Their own fallbacks aren't followed, so
// two locales can fall back to each other, and a producer can keep any language out of a chain.
pub data Locale { fallbacks: List<Tag> }

pub data Market { locale: Tag, country: Country }

// How a record's draft stands to its published copy. If its type has no drafts, it's `published`.
pub type Stage =
  | published    // The draft itself is published, so the two are stored once.
  | edited       // An earlier draft is published, and that copy is in `set_aside`.
  | unpublished  // There's no published copy.

// Each of a record's fields has a row in `contents`, so that an edit doesn't rewrite the other
// fields in every language. The version is counted even while its type has no drafts, so that
// turning them on changes no row.
pub data Record { version: Int = 0, stage: Stage = :published }

pub fn Record.is_pending(self) -> Bool { @stage is not :published }

pub type State {
  pub staff: store.Table<Text, Rights> = store.Table(),  // by member id
  pub locales: store.Table<Tag, Locale> = store.Table(),
  pub markets: store.Table<Name, Market> = store.Table(),
  pub types: store.Table<Name, ContentType> = store.Table(),
  pub records: store.Table<RecordKey, Record> = store.Table(),

  // What the staff edit, so with drafts it's the draft. A field that holds nothing has no row.
  pub contents: store.Table<Place, Frozen<Content>> = store.Table(),

  // The published copies of the records that are `edited`. A record's first edit puts it here, so
  // publishing only has to remove rows, and fits in one change however large the records are.
  pub set_aside: store.Table<Place, Frozen<Content>> = store.Table(),

  // These are counted across all records, so one that's deleted and made again can't reuse the
  // revision that a translator read before, or the version that a producer did.
  pub last_revision: Int = 0,
  pub last_version: Int = 0,
}

pub State is store.Tables

pub const database = saved_state.Database<State>.new()

pub fn State.rights_of(self, member_id: Str) -> Rights { @staff.get(member_id) else Rights {} }

// Returns none if there's no such record.
pub fn State.type_of(self, key: RecordKey) -> ContentType? {
  if @records.has(key) { @types.get(key.0) } else { none }
}

pub fn State.content_of(self, key: RecordKey, field: Name) -> Frozen<Content>? {
  @contents.get(place_of(key, field))
}

pub fn State.has_drafts(self, type_name: Name) -> Bool {
  @types.read(type_name, content_type => content_type.has_drafts) == true
}

pub fn State.has_published_copy(self, key: RecordKey) -> Bool {
  @records.get(key) is some(record) and record.stage is not :unpublished
}

pub fn State.published_at(self, place: Place) -> Frozen<Content>? {
  match try @records.get(record_at(place))?.stage {
    :published => @contents.get(place)
    :edited => @set_aside.get(place)
    :unpublished => none
  }
}

pub spec fn State.held_at(self, place: Place) -> Content? { thawed(@contents.row(place)) }
