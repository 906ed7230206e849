// The stored data, and the rules that every change to it has to pass.
import server/saved_state { Tx }
import server/store
import ./authorship
import ./content { Content, Place, RecordKey, thawed }
import ./names { Country, Name, Tag }
import ./publication
import ./rights { Rights }
import ./schema { ContentType }
import ./staleness
import ./validity

// `fallbacks` is the rest of the locale's chain, in order. Their own fallbacks aren't followed, so
// two locales can fall back to each other, and a producer can keep any language out of a chain.
pub data Locale { fallbacks: List<Tag> }

pub data Market { locale: Tag, country: Country }

// How a record's draft stands to its published copy. If its type has no drafts, it's `published`.
pub type Stage =
  | published  // They're the same, and are stored once.
  | edited     // The draft has changed since, so the published copy is in `set_aside`.
  | unpublished

// Each of a record's fields has a row in `contents`, so that an edit doesn't rewrite the other
// fields in every language. The version is counted even while its type has no drafts, so that
// turning them on changes no row.
pub data Record { version: Int = 0, stage: Stage = :published }

pub fn Record.is_pending(self) -> Bool { @stage is not :published }

pub type State {
  pub staff: store.Table<Text, Rights> = store.Table(),  // by member id
  pub locales: store.Table<Tag, Locale> = store.Table(),
  pub markets: store.Table<Name, Market> = store.Table(),
  pub types: store.Table<Name, ContentType> = store.Table(),
  pub records: store.Table<RecordKey, Record> = store.Table(),

  // What the staff edit, by type, field and record id. A field that holds nothing has no row.
  pub contents: store.Table<(Name, Name, Name), Frozen<Content>> = store.Table(),

  // The published copies of the records that are `edited`. A record's first edit puts it here, so
  // publishing only has to remove rows, and fits in one change however large the records are.
  pub set_aside: store.Table<Place, Frozen<Content>> = store.Table(),

  // These are counted across all records, so one that's deleted and made again can't reuse the
  // revision that a translator read before, or the version that a producer did.
  pub last_revision: Int = 0,
  pub last_version: Int = 0,
}

pub State is store.Tables

pub const database = saved_state.Database<State>.new()

// The CPU limit of a route whose `database.read` may cover every record. It's out of reach in a
// request's 30 s, because a read that ends just as it reaches its limit gets 500, even with `slow`.
// Other requests are served during such a read, whatever its limit.
pub const long_read_cpu = 60s

// The library's role for an account that the operator adds as the server starts. It only lets that
// account become a producer, and everything else goes by `Rights`.
pub const operator_role = 1

pub fn State.rights_of(self, member_id: Str) -> Rights { @staff.get(member_id) else Rights {} }

// Returns none if there's no such record.
pub fn State.type_of(self, key: RecordKey) -> ContentType? {
  if @records.has(key) { @types.get(key.0) } else { none }
}

fn State.has_field(self, type_name: Name, name: Name) -> Bool {
  @types.read(type_name, content_type => content_type.fields.any(field => field.name == name))
    == true
}

pub fn State.content_of(self, key: RecordKey, field: Name) -> Frozen<Content>? {
  @contents.get((key.0, field, key.1))
}

pub fn State.has_drafts(self, type_name: Name) -> Bool {
  @types.read(type_name, content_type => content_type.has_drafts) == true
}

pub fn State.is_published(self, key: RecordKey) -> Bool {
  @records.get(key) is some(record) and record.stage is not :unpublished
}

pub fn State.published_at(self, place: Place) -> Frozen<Content>? {
  match try @records.get((place.0, place.2))?.stage {
    :published => @contents.get(place)
    :edited => @set_aside.get(place)
    :unpublished => none
  }
}

pub spec fn State.held_at(self, place: Place) -> Content? { thawed(@contents.row(place)) }

pub State is saved_state.Stored {
  keeps_members = true

  fn rules(before: State, after: State, edit tx: Tx) {
    // A new table won't compile until it's listed here.
    State {
      staff,
      locales,
      markets,
      types,
      records,
      contents,
      set_aside,
      last_revision: _,
      last_version: _,
    } = after

    rights = before.rights_of(tx.user_id)

    granted_by_producer = staff.all_changes(before.staff, (id, old_rights, _) => {
      rights.is_producer or (tx.role == operator_role and id == tx.user_id and old_rights is none)
    })

    kept_granted_by_producer =
      tx.keeps_rule("only a producer changes what people may do", granted_by_producer)
    proved require kept_granted_by_producer

    keeps_a_producer = not rights.is_producer or after.rights_of(tx.user_id).is_producer
    kept_a_producer = tx.keeps_rule("a producer can't give up their own right", keeps_a_producer)
    proved require kept_a_producer

    defined_by_producer = locales.all_changes(before.locales, (_, _, _) => rights.is_producer)
      and markets.all_changes(before.markets, (_, _, _) => rights.is_producer)
      and types.all_changes(before.types, (_, _, _) => rights.is_producer)
    kept_defined_by_producer =
      tx.keeps_rule("only a producer changes the definitions", defined_by_producer)
    proved require kept_defined_by_producer

    records_by_editors = records.all_changes(before.records, (_, was, now) => {
      rights.is_producer or (now is not none and (rights.is_writer or was is not none))
    })

    kept_records_by_editors = tx.keeps_rule(
      "producers and writers add records, and only producers delete them",
      records_by_editors,
    )
    proved require kept_records_by_editors

    edited_by_right = contents.all_changes(before.contents, ((type_name, field, id), was, now) => {
      // A producer who deletes a record or a field deletes its content, whoever wrote that.
      is_deleted = now is none
        and not (after.records.has((type_name, id)) and after.has_field(type_name, field))
      (is_deleted and rights.is_producer)
        or (rights.covers_difference(was, now) and rights.covers_difference(now, was))
        // A discard also brings back the revisions of other people's texts, but not their words.
        or ((rights.is_producer or rights.is_writer)
          and is_restored(before, after, (type_name, field, id))
          and rights.covers_words(was, now))
    })

    tx.guard_rule("people edit only the content that they have the right to", edited_by_right)

    published_by_producer = rights.is_producer
      or (records.all_changes(before.records, (key, _, _) => keeps_published(before, after, key))
        and contents.all_changes(
          before.contents,
          (at, _, _) => keeps_published_at(before, after, at),
        )
        and set_aside.all_changes(
          before.set_aside,
          (at, _, _) => keeps_published_at(before, after, at),
        ))
    tx.guard_rule("with drafts, only a producer changes what's published", published_by_producer)

    // These never run. Each route has to prove them, starting from data that's valid.
    if not tx.skips_proof {
      proved require if validity.is_valid(before) { validity.is_valid(after) }
      proved require if validity.is_valid(before) { edited_by_right }
      proved require if validity.is_valid(before) {
        authorship.spares_others_text(rights, before, after)
      }

      proved require if validity.is_valid(before) {
        staleness.is_tracked_or_restored(before, after)
      }

      proved require if validity.is_valid(before) { publication.counts_versions(before, after) }
      proved require if validity.is_valid(before) { publication.hides_drafts(before, after) }
      proved require if validity.is_valid(before) {
        publication.is_left_to_producers(rights, before, after)
      }
    }
  }
}

// Whether a change left this record's published copy alone, if its type has drafts.
fn keeps_published(before: State, after: State, key: RecordKey) -> Bool {
  content_type = before.types.get(key.0) else return true
  not content_type.has_drafts
    or (after.is_published(key) == before.is_published(key)
      and content_type.fields.all(
        field => keeps_published_at(before, after, (key.0, field.name, key.1))
      ))
}

fn keeps_published_at(before: State, after: State, place: Place) -> Bool {
  not before.has_drafts(place.0) or after.published_at(place) == before.published_at(place)
}

// Whether a change put this field's published copy back, and left its record no longer pending.
fn is_restored(before: State, after: State, place: Place) -> Bool {
  before.records.get((place.0, place.2))?.stage == :edited
    and after.records.get((place.0, place.2))?.stage == :published
    and after.contents.get(place) == before.set_aside.get(place)
}
