# Notes

## Open questions about the spec

SPEC.md is a brief, so these were decided here. Each says what the program does today.

- **What is a market?** One locale in one country, under a name of its own. Canada in English and
  Canada in French are two markets.
- **Is "one language" a language or a locale?** A locale, which is stricter. A group never mixes
  fr-CA with fr, and a field that's barred from fallback doesn't take fr for fr-CA.
- **May a stale translation be served?** Not unless a producer sets `may_serve_stale` on its field.
  The chain passes over it as if it were missing.
- **Where does a regional field fall back?** To the record's default value, and never to another
  country's, whatever the locale's chain says. Otherwise Canada could be shown France's price.
- **What does a record require?** Its required fields, and every record that one of those refers to.
- **Who may read the resolved records?** Anyone, since a key inside a mobile game is no secret. The
  spec has no drafts or launch dates, so a record is public in a market as soon as it has all that
  it requires there.
- **How many studios?** One for each server.

## Rules that must always hold

1. Players never see a group's fields in a mix of languages.
2. A field that's barred from fallback shows the market's own value, or nothing.
3. Once source text changes, every translation descended from it is stale, through any number of
   other translations, until its own translator saves it again.
4. Players never see a stale translation, unless a producer allowed that for the field.
5. A market never gets a record that lacks something it requires, however indirectly, and no record
   is withheld for any other reason.
6. Translators change only their own locales, only writers change source text, and only producers
   change the definitions.
7. A change that was acknowledged is never lost.
