// What a market is due, by the rules in NOTES.md. Only claims use this.
//
// It calls none of the code that it judges. All that they share is `Passage.is_stale` and
// `place_of`, which the claims in their own modules pin down.
import ./content { Content, Edition, Place, RecordKey, place_of }
import ./names { Name, Tag }
import ./publication
import ./resolution { Audience, Resolved, Slot }
import ./state { State }
import ./validity

// The value of one of a record's slots, or none if the market can't have one.
pub spec fn resolved(slots: [Slot], slot: Slot, audience: Audience) -> Resolved? {
  match slot.content {
    none => none
    some(:fixed(value)) => Resolved { value, origin: :fixed }
    some(:regional(regional)) => match (
      regional.by_country.get(audience.country),
      regional.default,
    ) {
      (some(value), _) => Resolved { value, origin: :country }
      (none, some(value)) if slot.field.may_fall_back => Resolved { value, origin: :default }
      else => none
    }
    some(:translatable(passage)) => {
      tag = try locale_of(slots, slot, audience)
      if not may_show(slot, tag, audience) { return none }
      wording = try passage.wordings.get(tag)
      Resolved { value: :text(wording.text), origin: :locale(tag), is_stale: passage.is_stale(tag) }
    }
  }
}

// The first locale of the chain that will do.
spec fn locale_of(slots: [Slot], slot: Slot, audience: Audience) -> Tag? {
  match slot.field.group {
    none => chain_of(audience).first_where(tag => may_show(slot, tag, audience))
    some(group) => locale_of_group(slots, group, audience)
  }
}

// A locale that has all of the group wins over an earlier one that has only what it requires.
pub spec fn locale_of_group(slots: [Slot], group: Name, audience: Audience) -> Tag? {
  chain_of(audience).first_where(tag => has_whole_group(slots, group, tag, audience))
    else chain_of(audience).first_where(tag => {
      has_any_of_group(slots, group, tag, audience)
        and has_required_of_group(slots, group, tag, audience)
    })
}

pub spec fn chain_of(audience: Audience) -> [Tag] { [audience.locale] + audience.fallbacks }

pub spec fn has_source_text(slot: Slot) -> Bool {
  slot.content is some(:translatable(passage)) and passage.wordings.has(passage.source_locale)
}

// Whether the market could be shown this locale's text, if the field were in no group.
pub spec fn may_show(slot: Slot, tag: Tag, audience: Audience) -> Bool {
  has_source_text(slot)
    and slot.content is some(:translatable(passage))
    and passage.wordings.has(tag)
    and (tag == audience.locale or slot.field.may_fall_back)
    and (not passage.is_stale(tag) or slot.field.may_serve_stale)
}

pub spec fn has_whole_group(slots: [Slot], group: Name, tag: Tag, audience: Audience) -> Bool {
  every slot in slots {
    if slot.field.group == group and has_source_text(slot) { may_show(slot, tag, audience) }
  }
}

pub spec fn has_required_of_group(
  slots: [Slot],
  group: Name,
  tag: Tag,
  audience: Audience,
) -> Bool {
  every slot in slots {
    if slot.field.group == group and has_source_text(slot) and slot.field.is_required {
      may_show(slot, tag, audience)
    }
  }
}

spec fn has_any_of_group(slots: [Slot], group: Name, tag: Tag, audience: Audience) -> Bool {
  any slot in slots { slot.field.group == group and may_show(slot, tag, audience) }
}

pub spec fn exists(state: State, edition: Edition, key: RecordKey) -> Bool {
  state.records.row(key) is not none
    and state.types.row(key.0) is not none
    and (edition is :drafts or publication.has_copy(state, key))
}

spec fn row_in(state: State, edition: Edition, place: Place) -> Frozen<Content>? {
  match edition {
    :public => publication.copy_at(state, place)
    :drafts => state.contents.row(place)
  }
}

// Each field of a record's type, with what's stored for it.
pub spec fn slots_of(state: State, edition: Edition, key: RecordKey) -> [Slot] {
  content_type = state.types.row(key.0) else return []
  content_type.fields.map(field => Slot {
    field,
    content: row_in(state, edition, place_of(key, field.name)),
  })
}

// Whether each required field has a value.
pub spec fn is_complete(slots: [Slot], audience: Audience) -> Bool {
  every slot in slots {
    not slot.field.is_required or resolved(slots, slot, audience) is not none
  }
}

// Whether a required field's value refers to `other`.
pub spec fn requires(slots: [Slot], audience: Audience, other: RecordKey) -> Bool {
  any slot in slots {
    slot.field.is_required and refers_to(resolved(slots, slot, audience), other)
  }
}

// Whether the market could have all of these records, with no need for any other.
pub spec fn can_all_be_served(state: State, audience: Audience, records: Set<RecordKey>) -> Bool {
  every key in records {
    exists(state, audience.edition, key)
      and is_complete(slots_of(state, audience.edition, key), audience)
      and every other: RecordKey {
        if requires(slots_of(state, audience.edition, key), audience, other) { records.has(other) }
      }
  }
}

pub spec fn is_available(state: State, audience: Audience, key: RecordKey) -> Bool {
  any records: Set<RecordKey> {
    can_all_be_served(state, audience, records) and records.has(key)
  }
}

pub spec fn players_of(state: State, market: Name) -> Audience? {
  saved = try state.markets.row(market)
  chain = try state.locales.row(saved.locale)
  Audience {
    locale: saved.locale,
    fallbacks: chain.fallbacks,
    country: saved.country,
    edition: :public,
  }
}

// Whether that market's clients get this record.
pub spec fn gets(state: State, market: Name, key: RecordKey) -> Bool {
  players_of(state, market) is some(audience) and is_available(state, audience, key)
}

pub spec fn refers_to(served: Resolved?, other: RecordKey) -> Bool {
  served is some(Resolved { value: :references(keys), .. }) and keys.has(other)
}

// What a game client gets for a slot.
pub spec fn delivered(state: State, audience: Audience, slots: [Slot], slot: Slot) -> Resolved? {
  whole = resolved(slots, slot, audience)
  if slot.field.is_required { return whole }
  keeping(whole, other => is_available(state, audience, other))
}

pub spec fn keeping(served: Resolved?, is_kept: fn(RecordKey) -> Bool) -> Resolved? {
  whole = try served
  :references(keys) = whole.value else return whole
  Resolved { ..whole, value: :references(keys.filter(is_kept)) }
}

// `resolved` goes by what's stored. In valid data, that's what the producer defined: a field has
// its kind, a group is in one locale, and a barred field is the market's own.
pub proof fn definitions_are_honored(state: State, audience: Audience, key: RecordKey) {
  require validity.is_valid(state)
  claim every slot in slots_of(state, audience.edition, key) {
    if resolved(slots_of(state, audience.edition, key), slot, audience)
        is some(Resolved { value, origin, .. }) {
      validity.kind_of(value) == slot.field.kind and match slot.field.varies_by {
        :nothing => origin is :fixed
        :country => origin is :country or (slot.field.may_fall_back and origin is :default)
        :language => origin is :locale(tag) and (slot.field.may_fall_back or tag == audience.locale)
      }
    }
  }

  claim every slot in slots_of(state, audience.edition, key) {
    if slot.field.group is some(group)
        and resolved(slots_of(state, audience.edition, key), slot, audience) is some(served) {
      served.origin is :locale(tag)
        and locale_of_group(slots_of(state, audience.edition, key), group, audience) == tag
    }
  }
}

// A game never gets a record that it can't use: no required field is missing, and no reference
// leads to a record that it would be refused.
pub proof fn delivered_records_are_usable(state: State, audience: Audience, key: RecordKey) {
  require is_available(state, audience, key)
  claim every slot in slots_of(state, audience.edition, key) {
    served = delivered(state, audience, slots_of(state, audience.edition, key), slot)
    (served is not none or not slot.field.is_required) and every other: RecordKey {
      if refers_to(served, other) { is_available(state, audience, other) }
    }
  }
}

// While a draft is edited, players go on getting the same records, with the same values.
pub proof fn draft_edits_are_unseen(
  before: State,
  after: State,
  audience: Audience,
  key: RecordKey,
) {
  require publication.looks_the_same(before, after), audience.edition is :public
  claim is_available(after, audience, key) == is_available(before, audience, key)
  claim identical(slots_of(after, :public, key), slots_of(before, :public, key))
  claim every slot in slots_of(before, :public, key) {
    delivered(after, audience, slots_of(after, :public, key), slot)
      == delivered(before, audience, slots_of(before, :public, key), slot)
  }

  prove every other: RecordKey {
    is_available(after, audience, other) == is_available(before, audience, other)
  }

  prove every slot in slots_of(before, :public, key) {
    if resolved(slots_of(before, :public, key), slot, audience)
        is some(Resolved { value: :references(keys), .. }) {
      keys.filter(other => is_available(after, audience, other))
        == keys.filter(other => is_available(before, audience, other))
    }
  }
}
