// The rules that every change to the stored data has to pass. Routes refuse first, so these only
// stop one that has a bug.
part of state

import ./authorship
import ./publication
import ./staleness
import ./validity { is_valid }

// The library's role for an account that the operator adds as the server starts. It only lets that
// account become a producer, and everything else goes by `Rights`.
pub const operator_role = 1

pub State is saved_state.Stored {
  keeps_members = true

  // Each `proved require` has to stand here, and not in a helper, for the routes to prove it.
  fn rules(before: State, after: State, edit tx: Tx) {
    // A new table won't compile until it's listed here.
    State {
      staff: _,
      locales: _,
      markets: _,
      types: _,
      records: _,
      contents: _,
      set_aside: _,
      last_revision: _,
      last_version: _,
    } = after

    rights = before.rights_of(tx.user_id)
    granted_by_producer = may_change_staff(rights, before, after, tx.user_id, tx.role)
    kept_staff = tx.keeps_rule("only a producer changes what people may do", granted_by_producer)
    proved require kept_staff

    keeps_a_producer = not rights.is_producer or after.rights_of(tx.user_id).is_producer
    kept_a_producer = tx.keeps_rule("a producer can't give up their own right", keeps_a_producer)
    proved require kept_a_producer

    defined_by_producer = may_change_definitions(rights, before, after)
    kept_definitions = tx.keeps_rule("only a producer changes the definitions", defined_by_producer)
    proved require kept_definitions

    kept_records = tx.keeps_rule(
      "producers and writers add records, and only producers delete them",
      may_change_records(rights, before, after),
    )
    proved require kept_records

    edited_by_right = may_change_contents(rights, before, after)
    tx.guard_rule("people edit only the content that they have the right to", edited_by_right)

    published_by_producer = rights.is_producer or keeps_all_published(before, after)
    tx.guard_rule("with drafts, only a producer changes what's published", published_by_producer)

    // These never run. Each route has to prove them, starting from data that's valid.
    if not tx.skips_proof {
      proved require if is_valid(before) { is_valid(after) }
      proved require if is_valid(before) { edited_by_right }
      proved require if is_valid(before) { authorship.spares_others_text(rights, before, after) }
      proved require if is_valid(before) { staleness.is_tracked_or_restored(before, after) }
      proved require if is_valid(before) { publication.counts_versions(before, after) }
      proved require if is_valid(before) { publication.hides_drafts(before, after) }
      proved require if is_valid(before) { publication.is_left_to_producers(rights, before, after) }
    }
  }
}

fn may_change_staff(rights: Rights, before: State, after: State, user_id: Str, role: Int) -> Bool {
  after.staff.all_changes(before.staff, (id, old_rights, _) => {
    rights.is_producer or (role == operator_role and id == user_id and old_rights is none)
  })
}

fn may_change_definitions(rights: Rights, before: State, after: State) -> Bool {
  after.locales.all_changes(before.locales, (_, _, _) => rights.is_producer)
    and after.markets.all_changes(before.markets, (_, _, _) => rights.is_producer)
    and after.types.all_changes(before.types, (_, _, _) => rights.is_producer)
}

fn may_change_records(rights: Rights, before: State, after: State) -> Bool {
  after.records.all_changes(before.records, (_, was, now) => {
    rights.is_producer or (now is not none and (rights.is_writer or was is not none))
  })
}

fn may_change_contents(rights: Rights, before: State, after: State) -> Bool {
  after.contents.all_changes(before.contents, (place, was, now) => {
    // A producer who deletes a record or a field deletes its content, whoever wrote that.
    is_deleted = now is none and not has_place(after, place)
    (is_deleted and rights.is_producer)
      or (rights.covers_difference(was, now) and rights.covers_difference(now, was))
      // A discard also brings back the revisions of other people's texts, but not their words.
      or ((rights.is_producer or rights.is_writer)
        and is_restored(before, after, place)
        and rights.covers_words(was, now))
  })
}

fn has_place(state: State, place: Place) -> Bool {
  (type_name, name, _) = place
  state.records.has(record_at(place))
    and state.types.read(type_name, it => it.fields.any(field => field.name == name)) == true
}

// Whether a change put this field's published copy back, and left its record no longer pending.
fn is_restored(before: State, after: State, place: Place) -> Bool {
  before.records.get(record_at(place))?.stage == :edited
    and after.records.get(record_at(place))?.stage == :published
    and after.contents.get(place) == before.set_aside.get(place)
}

fn keeps_all_published(before: State, after: State) -> Bool {
  State { records, contents, set_aside, .. } = after
  records.all_changes(before.records, (key, _, _) => keeps_published(before, after, key))
    and contents.all_changes(before.contents, (at, _, _) => keeps_published_at(before, after, at))
    and set_aside.all_changes(before.set_aside, (at, _, _) => keeps_published_at(before, after, at))
}

// Whether a change left this record's published copy alone, if its type has drafts.
fn keeps_published(before: State, after: State, key: RecordKey) -> Bool {
  content_type = before.types.get(key.0) else return true
  not content_type.has_drafts
    or (after.has_published_copy(key) == before.has_published_copy(key)
      and content_type.fields.all(
        field => keeps_published_at(before, after, place_of(key, field.name))
      ))
}

fn keeps_published_at(before: State, after: State, place: Place) -> Bool {
  not before.has_drafts(place.0) or after.published_at(place) == before.published_at(place)
}
