# Notes

## Rules that must always hold

1. Players never see a group's fields in a mix of languages.
2. A field that's barred from fallback shows the market's own value, or nothing.
3. Once source text changes, every translation descended from it is stale, through any number of
   other translations, until its own translator saves it again, or a discard brings back a published
   copy in which it's fresh.
4. Players never see a stale translation, unless a producer allowed that for the field.
5. A market never gets a record that lacks something it requires, however indirectly, and no record
   is withheld for any other reason.
6. Translators change only their own locales, only writers change source text, and only producers
   change the definitions, publish or withdraw.
7. A change that was acknowledged is never lost.
8. Saved content fits a field of a record that exists, and nothing names a locale or a type that
   doesn't, except for a reference.
9. No reply to the public tells a withheld or unpublished record from one that doesn't exist. That
   doesn't extend to how long a reply takes, or to a busy server's refusals.
10. Editing or discarding a draft changes no reply to the public, its ETag included.
11. A publish puts out exactly the versions that it names, all or none. A draft that changes gets a
    version that its id has never had, even before a deletion.
12. Unless a publish has `allow_losses`, no market loses a record that it didn't withdraw, and a
    refusal counts exactly the real losses.
13. After a discard, the draft holds exactly what's published.
14. A player's read that needs less than its 30 s never fails for time on an idle server.

Each of these holds for published copies as it does for drafts. Staleness is judged within each
copy, so editing a draft makes no published translation stale.

## Other rules

Markets

- A record whose type has no drafts is public in a market as soon as it has all that it requires
  there.

Drafts

- Work lists go by drafts. To the report and to references, as to players, only published copies
  exist.
- Undoing an edit by hand leaves the record pending.
- Versions only go up, and may skip numbers. A record shows one only while its type has drafts.
- A new type has no drafts unless it asks for them. Turning `has_drafts` off gets 409 `has_pending`
  while any record is pending, unless the definition gets `has_content` first.
- Publishing copies the whole draft, even if it's incomplete.
- Each of a publish's refusals is tried on all of its records before the next one is. A name that
  isn't of the form `type/id` gets 400.
- Falling back to another language isn't a loss, and nor is dropping an optional reference. Only a
  publish is checked for losses.
- Only the words can stand in a discard's way, so any writer or producer may discard text that was
  typed back, or a translation that was only confirmed.
- If both source text and a translation are in a discard's way in its first such field, the 403's
  code is for whichever is stored first, counting the draft's texts before the published ones. So
  it's usually `not_a_writer`, but `not_your_locale` once the source text has been cleared.

Fallback

- "One language" means one locale. A group never mixes fr-CA with fr, and a field that's barred from
  fallback doesn't take fr for fr-CA.
- A chain doesn't follow its fallbacks' own fallbacks, and has the source locale only if that's
  listed.
- A field without source text is never served, and doesn't hold its group back.
- An optional field's references to withheld records are dropped from what the client gets.
- A reference may name a record that doesn't exist, which counts as withheld. Records may require
  each other in a circle.

Translations

- Saving the same source text again changes nothing. Changing it and then changing it back by hand
  leaves the translations stale.
- A translator confirms a stale translation by saving it with the new `from_revision`.
- A translation gets 409 if its original is missing, has changed since it was read, is stale, or
  descends from the translation that's being saved.
- Clearing source text or a translation keeps those made from it, as stale.

Definitions and people

- The later of two saves wins, without warning, for a definition or for the same field in the same
  locale or country.
- A type's new definition takes effect at once. It gets 409 if it drops a field that has content in
  either copy, or changes that field's kind, what it varies by or its source locale.
- A type that has records can't be deleted, nor can a locale that anything names, in either copy.
- Rights don't include each other, so a producer edits source text only if they're also a writer.
- A producer chooses a new person's password, and can't reset it later. They can remove the person
  and add them again, which loses no content.
- Adding a person again with the same `Idempotency-Key` gets 409 `already_done`, and not the first
  reply. A discard that's refused doesn't use up its key.
- Only another producer can demote or remove a producer.

Names and sizes

- Names and ids are 1 to 64 of a-z, 0-9, _ and -. Tags and countries have one spelling, as in
  zh-Hant-TW and CA, and aren't checked against any registry.
- A text has at most 20,000 bytes, and may have line breaks and tabs. It counts as blank if it's only
  spaces, control characters and invisible ones, such as a zero-width space.
- An integer is within ±(2^53 - 1), and a field has at most 1,000 references.
- There can be 200 locales, 1,000 markets, 1,000 types of 100 fields, and 100,000 records of 10 MB
  each, as memory allows. A request's body can be 2 MB.
- A page of large records or gaps may be shorter than its `limit`, so go on until there's no `next`.
  Each page is read at its own moment, so a client can see an edit on one page and not on another.
- Only the form of an `after` counts, so a `next` works after a restart, or once its record is gone.
  For content and previews it's an id, and for the report a `type/id`, so one that's cut short may
  just name an earlier place. The drafts, the work list and a type's ids refuse any that's cut short,
  and the ids refuse another type's.
