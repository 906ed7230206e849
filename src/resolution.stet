// Chooses the value that each field of one record has in one market.
import ./content { Content, Edition, Regional, Value }
import ./due
import ./names { Country, Name, Tag }
import ./schema { Field }

// The players of one market. Staff can preview what they'd get if the drafts were published.
pub data Audience {
  locale: Tag,
  fallbacks: List<Tag>,
  country: Country,
  edition: Edition = :public,
}

fn Audience.chain(self) -> List<Tag> { [@locale] + @fallbacks }

// One of a record's fields, with what it holds.
pub data Slot { field: Field, content: Frozen<Content>? }

pub type Origin = fixed | locale(Tag) | country | default
pub data Resolved { value: Value, origin: Origin, is_stale: Bool = false }

// Returns a value for each slot, or none if the market can't have one.
pub fn resolve(slots: [Slot], audience: Audience) -> List<Resolved?> {
  claim result.size == slots.size

  // Each field gets exactly what it's due, so the first locale of the chain that will do wins.
  claim every i in 0..slots.size { result[i] == due.resolved(slots, slots[i], audience) }

  // A group is never served in a mix of languages.
  claim every i in 0..slots.size {
    every j in 0..slots.size {
      if slots[i].field.group is not none
          and slots[i].field.group == slots[j].field.group
          and result[i] is some(Resolved { origin: :locale(one), .. })
          and result[j] is some(Resolved { origin: :locale(other), .. }) {
        one == other
      }
    }
  }

  // A field that's barred from fallback is never borrowed.
  claim every i in 0..slots.size {
    if result[i] is some(served) and not slots[i].field.may_fall_back {
      served.origin is :fixed | :country or served.origin == :locale(audience.locale)
    }
  }

  claim every i in 0..slots.size {
    if result[i] is some(served) {
      is_true_to(slots[i], served, audience)
    } else {
      slots[i].field.group is not none or has_nothing_for(slots[i], audience)
    }
  }

  // A group never costs a market a field if some locale of the chain has all of the group, nor a
  // required field if one has all that the group requires.
  claim every i in 0..slots.size {
    if slots[i].field.group is some(group) and due.has_source_text(slots[i]) and result[i] is none {
      every tag in due.chain_of(audience) {
        not due.has_whole_group(slots, group, tag, audience)
          and not (slots[i].field.is_required
            and due.has_required_of_group(slots, group, tag, audience))
      }
    }
  }

  // Players never get a fallback in place of their own text, except to keep a group together.
  claim every i in 0..slots.size {
    if due.may_show(slots[i], audience.locale, audience)
        and result[i]?.origin != :locale(audience.locale) {
      slots[i].field.group is some(group)
        and not due.has_whole_group(slots, group, audience.locale, audience)
    }
  }

  group_locales = choose_group_locales(slots, audience)
  slots.map(slot => resolve_slot(slot, group_locales, audience))
}

// Whether a value really is from where its origin says, which is never outside the market's chain
// or in another country. It may be stale only if the field allows that, and then has to say so.
pub spec fn is_true_to(slot: Slot, served: Resolved, audience: Audience) -> Bool {
  match served.origin {
    :fixed => slot.content is some(:fixed(value)) and served.value == value
    :country => slot.content is some(:regional(regional))
      and regional.by_country.get(audience.country) == served.value
    :default => slot.content is some(:regional(regional))
      and regional.default == served.value
      and not regional.by_country.has(audience.country)
    :locale(tag) => slot.content is some(:translatable(passage))
      and passage.wordings.get(tag) is some(wording)
      and served.value == :text(wording.text)
      and (tag == audience.locale or audience.fallbacks.has(tag))
      and served.is_stale == passage.is_stale(tag)
      and (slot.field.may_serve_stale or not passage.is_stale(tag))
  }
}

// Whether the field has no fresh value of the market's own, and none that it may borrow.
pub spec fn has_nothing_for(slot: Slot, audience: Audience) -> Bool {
  match slot.content {
    none => true
    some(:fixed(_)) => false
    some(:regional(regional)) => not regional.by_country.has(audience.country)
      and (regional.default is none or not slot.field.may_fall_back)
    some(:translatable(passage)) => not passage.has_source() or every tag, _ in passage.wordings {
      passage.is_stale(tag)
        or not (tag == audience.locale
          or (slot.field.may_fall_back and audience.fallbacks.has(tag)))
    }
  }
}

fn resolve_slot(slot: Slot, group_locales: Map<Name, Tag?>, audience: Audience) -> Resolved? {
  match try slot.content {
    :fixed(value) => Resolved { value, origin: :fixed }
    :regional(regional) => resolve_regional(slot.field, regional, audience.country)
    :translatable(passage) => {
      locale = try match slot.field.group {
        some(group) => group_locales[group]
        none => locale_for_field(slot, audience)
      }

      if not slot.can_use(locale, audience) { return none }
      wording = try passage.wordings.get(locale)
      Resolved {
        value: :text(wording.text),
        origin: :locale(locale),
        is_stale: passage.is_stale(locale),
      }
    }
  }
}

fn resolve_regional(field: Field, regional: Regional, country: Country) -> Resolved? {
  if regional.by_country.get(country) is some(value) { return Resolved { value, origin: :country } }
  if field.may_fall_back {
    Resolved { value: try regional.default, origin: :default }
  } else {
    none
  }
}

// Whether it's a translatable field that has source text. Translations mean nothing without that.
fn Slot.is_written(self) -> Bool {
  @content is some(:translatable(passage)) and passage.has_source()
}

fn Slot.can_use(self, locale: Tag, audience: Audience) -> Bool {
  @content is some(:translatable(passage))
    and passage.has_source()
    and passage.wordings.has(locale)
    and (@field.may_fall_back or locale == audience.locale)
    and (@field.may_serve_stale or not passage.is_stale(locale))
}

fn locale_for_field(slot: Slot, audience: Audience) -> Tag? {
  audience.chain().first_where(locale => slot.can_use(locale, audience))
}

fn choose_group_locales(slots: [Slot], audience: Audience) -> Map<Name, Tag?> {
  claim every _, chosen in result {
    if chosen is some(tag) { tag == audience.locale or audience.fallbacks.has(tag) }
  }

  claim every group, chosen in result { chosen == due.locale_of_group(slots, group, audience) }

  var locales = Map<Name, Tag?>()
  for slot in slots {
    if slot.field.group is some(group) and not locales.has(group) {
      locales[group] = locale_for_group(slots, group, audience)
    }
  }

  locales
}

// Returns the first locale of the chain that has the whole group. If none has, it's the first that
// lacks only optional fields, so that an optional field never costs a market the record.
fn locale_for_group(slots: [Slot], group: Name, audience: Audience) -> Tag? {
  claim result == due.locale_of_group(slots, group, audience)

  chain = audience.chain()
  whole = chain.first_where(locale => slots.all(slot => {
    slot.field.group != group or not slot.is_written() or slot.can_use(locale, audience)
  }))

  whole else chain.first_where(locale => {
    slots.any(slot => slot.field.group == group and slot.can_use(locale, audience))
      and slots.all(slot => {
        slot.field.group != group
          or not slot.is_written()
          or not slot.field.is_required
          or slot.can_use(locale, audience)
      })
  })
}
