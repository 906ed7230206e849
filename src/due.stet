// What a market is due, by the rules in NOTES.md. Only claims use this.
//
// It calls none of the code that it judges. All that they share is `Passage.is_stale`, which the
// claims in passage.stet pin down.
import ./names { Name, Tag }
import ./resolution { Audience, Resolved, Slot }

// The value of one of a record's slots, or none if the market can't have one.
pub spec fn resolved(slots: [Slot], slot: Slot, audience: Audience) -> Resolved? {
  match slot.content {
    none => none
    some(:fixed(value)) => Resolved { value, origin: :fixed }
    some(:regional(regional)) => match (
      regional.by_country.get(audience.country),
      regional.default,
    ) {
      (some(value), _) => Resolved { value, origin: :country }
      (none, some(value)) if slot.field.may_fall_back => Resolved { value, origin: :default }
      else => none
    }
    some(:translatable(passage)) => {
      tag = try locale_of(slots, slot, audience)
      if not may_show(slot, tag, audience) { return none }
      wording = try passage.wordings.get(tag)
      Resolved { value: :text(wording.text), origin: :locale(tag), is_stale: passage.is_stale(tag) }
    }
  }
}

// The first locale of the chain that will do.
spec fn locale_of(slots: [Slot], slot: Slot, audience: Audience) -> Tag? {
  match slot.field.group {
    none => chain_of(audience).first_where(tag => may_show(slot, tag, audience))
    some(group) => locale_of_group(slots, group, audience)
  }
}

// A locale that has all of the group wins over an earlier one that has only what it requires.
pub spec fn locale_of_group(slots: [Slot], group: Name, audience: Audience) -> Tag? {
  chain_of(audience).first_where(tag => has_whole_group(slots, group, tag, audience))
    else chain_of(audience).first_where(tag => {
      has_any_of_group(slots, group, tag, audience)
        and has_required_of_group(slots, group, tag, audience)
    })
}

pub spec fn chain_of(audience: Audience) -> [Tag] { [audience.locale] + audience.fallbacks }

pub spec fn has_source_text(slot: Slot) -> Bool {
  slot.content is some(:translatable(passage)) and passage.wordings.has(passage.source_locale)
}

// Whether the market could be shown this locale's text, if the field were in no group.
pub spec fn may_show(slot: Slot, tag: Tag, audience: Audience) -> Bool {
  has_source_text(slot)
    and slot.content is some(:translatable(passage))
    and passage.wordings.has(tag)
    and (tag == audience.locale or slot.field.may_fall_back)
    and (not passage.is_stale(tag) or slot.field.may_serve_stale)
}

pub spec fn has_whole_group(slots: [Slot], group: Name, tag: Tag, audience: Audience) -> Bool {
  every slot in slots {
    if slot.field.group == group and has_source_text(slot) { may_show(slot, tag, audience) }
  }
}

pub spec fn has_required_of_group(
  slots: [Slot],
  group: Name,
  tag: Tag,
  audience: Audience,
) -> Bool {
  every slot in slots {
    if slot.field.group == group and has_source_text(slot) and slot.field.is_required {
      may_show(slot, tag, audience)
    }
  }
}

spec fn has_any_of_group(slots: [Slot], group: Name, tag: Tag, audience: Audience) -> Bool {
  any slot in slots { slot.field.group == group and may_show(slot, tag, audience) }
}
