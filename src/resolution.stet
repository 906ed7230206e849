// Chooses the value that each field of one record has in one market.
import ./content { Content, Regional, Value }
import ./names { Country, Name, Tag }
import ./schema { Field }

// The players of one market.
pub data Audience { locale: Tag, fallbacks: List<Tag>, country: Country }

pub fn Audience.chain(self) -> List<Tag> { [@locale] + @fallbacks }

// One of a record's fields, with what it holds.
pub data Slot { field: Field, content: Frozen<Content>? }

pub type Origin = fixed | locale(Tag) | country | default
pub data Resolved { value: Value, origin: Origin, is_stale: Bool = false }

// Returns a value for each slot, or none if the market can't have one.
pub fn resolve(slots: [Slot], audience: Audience) -> List<Resolved?> {
  claim result.size == slots.size
  claim every i in 0..slots.size { result[i] == resolve_slot(slots, slots[i], audience) }

  // A group is never served in a mix of languages.
  claim every i in 0..slots.size {
    every j in 0..slots.size {
      if slots[i].field.group is not none
          and slots[i].field.group == slots[j].field.group
          and result[i] is some(Resolved { origin: :locale(one), .. })
          and result[j] is some(Resolved { origin: :locale(other), .. }) {
        one == other
      }
    }
  }

  slots.map(slot => resolve_slot(slots, slot, audience))
}

fn resolve_slot(slots: [Slot], slot: Slot, audience: Audience) -> Resolved? {
  // A field that's barred from fallback is never borrowed.
  claim if result is some(served) and not slot.field.may_fall_back {
    served.origin is :fixed | :country or served.origin == :locale(audience.locale)
  }

  // A value really is from where its origin says, which is never outside the market's chain or in
  // another country. It's stale only if the field allows that, and then it says so.
  claim if result is some(served) {
    match served.origin {
      :fixed => slot.content is some(:fixed(value)) and served.value == value
      :country => slot.content is some(:regional(regional))
        and regional.by_country.get(audience.country) == served.value
      :default => slot.content is some(:regional(regional))
        and regional.default == served.value
        and not regional.by_country.has(audience.country)
      :locale(tag) => slot.content is some(:translatable(passage))
        and passage.wordings.get(tag) is some(wording)
        and served.value == :text(wording.text)
        and (tag == audience.locale or audience.fallbacks.has(tag))
        and served.is_stale == passage.is_stale(tag)
        and (slot.field.may_serve_stale or not passage.is_stale(tag))
    }
  }

  // A field that's in no group is left out only if there's nothing that it may be given.
  claim if result is none and slot.field.group is none {
    match slot.content {
      none => true
      some(:fixed(_)) => false
      some(:regional(regional)) => not regional.by_country.has(audience.country)
        and (regional.default is none or not slot.field.may_fall_back)
      some(:translatable(_)) => every tag in audience.chain() { not slot.can_use(tag, audience) }
    }
  }

  match try slot.content {
    :fixed(value) => Resolved { value, origin: :fixed }
    :regional(regional) => resolve_regional(slot.field, regional, audience.country)
    :translatable(passage) => {
      locale = try match slot.field.group {
        some(group) => locale_for_group(slots, group, audience)
        none => locale_for_field(slot, audience)
      }

      if not slot.can_use(locale, audience) { return none }
      wording = try passage.wordings.get(locale)
      Resolved {
        value: :text(wording.text),
        origin: :locale(locale),
        is_stale: passage.is_stale(locale),
      }
    }
  }
}

fn resolve_regional(field: Field, regional: Regional, country: Country) -> Resolved? {
  if regional.by_country.get(country) is some(value) { return Resolved { value, origin: :country } }
  if field.may_fall_back {
    Resolved { value: try regional.default, origin: :default }
  } else {
    none
  }
}

// Whether it's a translatable field that has source text. Translations mean nothing without that.
pub fn Slot.is_written(self) -> Bool {
  @content is some(:translatable(passage)) and passage.has_source()
}

fn Slot.can_use(self, locale: Tag, audience: Audience) -> Bool {
  @content is some(:translatable(passage))
    and passage.has_source()
    and passage.wordings.has(locale)
    and (@field.may_fall_back or locale == audience.locale)
    and (@field.may_serve_stale or not passage.is_stale(locale))
}

fn locale_for_field(slot: Slot, audience: Audience) -> Tag? {
  audience.chain().first_where(locale => slot.can_use(locale, audience))
}

// Returns the first locale of the chain that has the whole group. If none has, it's the first that
// lacks only optional fields, so that an optional field never costs a market the record.
fn locale_for_group(slots: [Slot], group: Name, audience: Audience) -> Tag? {
  chain = audience.chain()
  whole = chain.first_where(locale => slots.all(slot => {
    slot.field.group != group or not slot.is_written() or slot.can_use(locale, audience)
  }))

  whole else chain.first_where(locale => {
    slots.any(slot => slot.field.group == group and slot.can_use(locale, audience))
      and slots.all(slot => {
        slot.field.group != group
          or not slot.is_written()
          or not slot.field.is_required
          or slot.can_use(locale, audience)
      })
  })
}
