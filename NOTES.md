# Notes

## Open questions about the spec

SPEC.md is a brief, so these were decided here. Each says what the program does today.

- **What is a market?** One locale in one country, under a name of its own. Canada in English and
  Canada in French are two markets.
- **Is "one language" a language or a locale?** A locale, which is stricter. A group never mixes
  fr-CA with fr, and a field that's barred from fallback doesn't take fr for fr-CA.
- **May a stale translation be served?** Not unless a producer sets `may_serve_stale` on its field.
  The chain passes over it as if it were missing.
- **Where does a regional field fall back?** To the record's default value, and never to another
  country's, whatever the locale's chain says. Otherwise Canada could be shown France's price.
- **What does a record require?** Its required fields, and every record that one of those refers to.
- **Who may read the resolved records?** Anyone, since a key inside a mobile game is no secret. The
  spec has no drafts or launch dates, so a record is public in a market as soon as it has all that
  it requires there.
- **How many studios?** One for each server.
- **How large a catalog has to be quick?** Nothing is cached, so that an edit counts at once, and a
  request has 30 s. Each page of the report reads every record, and anyone can make the server read
  a whole type by listing it in a market where it's mostly withheld. At 100,000 records of 100
  fields those take 8 s and 5 s, and 40 such listings at once hold up other long reads for nearly
  30 s. A large studio would need to keep what's available between requests, or to limit the
  public's rate at its proxy.
- **Is the id of a withheld record a secret?** Rule 9 says so, but has a gap. Its 404 can take
  longer than that of a record that doesn't exist, and if it requires very many others, a busy server
  may answer 429. Closing that would also take keeping what's available between requests.
- **May one person's save overwrite another's?** Yes, without warning, for the same field in the same
  locale or country, and for a definition. The alternative is to have each save name the revision
  that it replaces.

## Rules that must always hold

1. Players never see a group's fields in a mix of languages.
2. A field that's barred from fallback shows the market's own value, or nothing.
3. Once source text changes, every translation descended from it is stale, through any number of
   other translations, until its own translator saves it again.
4. Players never see a stale translation, unless a producer allowed that for the field.
5. A market never gets a record that lacks something it requires, however indirectly, and no record
   is withheld for any other reason.
6. Translators change only their own locales, only writers change source text, and only producers
   change the definitions.
7. A change that was acknowledged is never lost.
8. Saved content fits a field of a record that exists, and nothing names a locale or a type that
   doesn't, except for a reference.
9. No reply to the public tells a withheld record from one that doesn't exist.

## Other rules

Fallback

- A chain is the locale and then exactly its `fallbacks`. Their own fallbacks aren't followed, and
  the source locale is in a chain only if it's listed.
- If no locale in the chain has a whole group, it comes from the first that has all of the required
  fields and at least one field, and the rest are left out.
- A field without source text is never served, and doesn't hold its group back.
- An optional field's references to withheld records are dropped from what the client gets.
- A reference may name a record that doesn't exist, which counts as withheld. Records may require
  each other in a circle.

Translations

- Changing a translation also makes those made from it stale.
- Saving the same source text again changes nothing. Changing it and then changing it back leaves
  the translations stale.
- A translator confirms a stale translation by saving it with the new `from_revision`. Those made
  from it stay stale until their own translators do the same.
- A translation gets 409 if its original is missing, has changed since it was read, is stale, or
  descends from the translation that's being saved.
- Clearing source text or a translation keeps those made from it, as stale.

Definitions and people

- A type's new definition takes effect at once. It gets 409 if it drops a field that has content, or
  changes that field's kind, what it varies by or its source locale.
- A type that has records can't be deleted, nor can a locale that anything names.
- Rights don't include each other, so a producer edits source text only if they're also a writer.
  Every member of staff can read every record.
- A producer chooses a new person's password, and can't reset it later. They can remove the person
  and add them again, which loses no content.
- Adding a person again with the same `Idempotency-Key` gets 409 `already_done`, and not the first
  reply.
- Only another producer can demote or remove a producer.

Names and sizes

- Names and ids are 1 to 64 of a-z, 0-9, _ and -. Tags and countries have one spelling, as in
  zh-Hant-TW and CA, and aren't checked against any registry.
- A text has at most 20,000 bytes, and can't be only spaces, control characters and invisible ones,
  such as a zero-width space. An integer is within ±(2^53 - 1), and a field has at most 1,000
  references.
- There can be 200 locales, 1,000 markets, 1,000 types of 100 fields, and 100,000 records of 10 MB
  each, as memory allows. A request's body can be 2 MB.
- A page of large records may be shorter than its `limit`, so go on until there's no `next`. Each
  page is read at its own moment, so a client can see an edit on one page and not on another.
