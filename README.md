# Game content across locales

This is an HTTP service that keeps one game studio's content, such as its items, quests and offers,
and serves it to players in many languages and countries. Producers define the types of content,
writers write the source text, and translators translate it. A game then asks for a record, and gets
the best text and prices that its players may be shown. A producer can ask what's still missing
before a launch. SPEC.md is the owner's brief, and NOTES.md has the rules in detail.

It helps to know these terms first.

- A **locale** is a language, perhaps with a region, such as `fr` or `fr-CA`.
- A **market** is one locale in one country, such as French in France. A game asks for content by the
  name of its market.
- A locale's **chain** is the locale itself, and then those that it falls back to, in order. With the
  chain fr-CA, fr, en, a text that has no Canadian French is borrowed from French, or else English.
  A field can be **barred** from falling back, and the fields of a **group** come from one locale.
- A translation is **stale** once the text that it was made from has changed, or is stale itself.
  The chain passes over a stale translation, unless its field allows one.
- A record **requires** its required fields, and every record that those refer to. It's **withheld**
  from a market, whose players then can't see it, while anything that it requires is missing there.

## Running it

You need the Stet toolchain, with `stet` on your path. Run these from the project's top folder. The
first build takes a few minutes.

    stet build
    PRODUCER_NAME=pat PRODUCER_PASSWORD='a long password' tmp/main

The server prints `ready 8080`, and then keeps its terminal until you stop it with Ctrl-C.

It listens on `HOST` and `PORT` (127.0.0.1:8080), and saves to the folder `DATA` (data/). The two
`PRODUCER_` settings add the first producer, who adds everyone else. If every producer is locked
out, start it with a new name.

To serve other machines, put it behind a proxy with TLS that adds `X-Forwarded-For`. Set `HOSTS`
to its names, and `STET_BEHIND_PROXY=https`. Without that, all callers count as one, so a stranger's
wrong passwords keep the staff from logging in.

## A first record

This example defines an item, translates it, and reads it as a game in France would. Leave the server
running, and paste it into bash in a second terminal. It needs curl 7.82 or later, and jq, and a
server that was started as above with no data yet. Pat takes every role, to keep it short. The two
examples after it go on in the same shell.

```sh
api() {
  curl -sS -w '\n' "127.0.0.1:8080$2" -X "$1" ${TOKEN:+--oauth2-bearer "$TOKEN"} ${3:+--json "$3"}
}
TOKEN=$(api POST /login '{"name": "pat", "password": "a long password"}' | jq -r .token)

api PUT /locales/en '{"fallbacks": []}'
api PUT /locales/fr '{"fallbacks": ["en"]}'
api PUT /markets/france '{"locale": "fr", "country": "FR"}'
api PUT "/staff/$(api GET /me | jq -r .id)" \
  '{"is_producer": true, "is_writer": true, "translates": ["fr"]}'
api PUT /types/item '{"source_locale": "en", "fields": [
  {"name": "name",  "kind": "text", "varies_by": "language", "group": "card"},
  {"name": "blurb", "kind": "text", "varies_by": "language", "group": "card"},
  {"name": "price", "kind": "integer", "varies_by": "country", "may_fall_back": false}]}'

api POST /records/item '{"id": "sword", "fields": {"name": "Sword", "blurb": "Sharp."}}'
api GET /content/france/item/sword    # 404, since France has no price

api PATCH /records/item/sword/countries/FR '{"fields": {"price": 499}}'
api GET /locales/fr/work              # the texts to translate, with their revisions
api PATCH /records/item/sword/translations/fr '{"fields": {
  "name":  {"text": "Épée", "from_revision": 1},
  "blurb": {"text": "Acérée.", "from_revision": 1}}}'
api GET /content/france/item/sword    # in French

api PATCH /records/item/sword '{"fields": {"blurb": "Very sharp."}}'
api GET /content/france/item/sword    # all in English, since the French blurb is stale
api GET /markets/france/readiness     # says so
```

## Drafts and publishing

Give a type `"has_drafts": true`, and its records are published as they stand. From then on, staff
edit a draft of each, and players go on getting the published copy. A later definition that leaves
out `has_drafts` keeps the setting. A record is **pending** while its draft isn't published.

```sh
api PUT /types/item "$(api GET /types/item | jq '.has_drafts = true')"
api PATCH /records/item/sword '{"fields": {"name": "Saber"}}'
api GET /content/france/item/sword    # still a Sword
api GET /preview/france/item/sword    # a Saber
api GET /drafts                       # item/sword, with its version
api POST /publish "$(api GET /drafts | jq '{publish: [.records[] | {record, version}]}')"
```

A publish can also withdraw records, which takes away their published copies. Its body is
`{publish: [{record, version}], withdraw: [record], allow_losses}`, and each key is optional. It all
happens, with 204, or none of it does. These are its refusals, in order. One that's about a single
record names it in `field`.

| Refusal | Why |
|-|-|
| 400 | The lists don't name 1 to 1,000 records between them, or name one twice |
| 404 | There's no such record |
| 409 `no_drafts` | The record's type has no drafts |
| 409 `draft_changed` | That isn't the draft's current version |
| 409 `would_withhold` | A market would lose a record that isn't being withdrawn, and `allow_losses` isn't true. It gives `loss_count`, and the first 100 `losses` as `{market, record}` |

## Discarding a draft

A discard makes a draft the same as its published copy again, down to which translations are stale.
Typing the old text back doesn't do that. The record gets a new version, and is no longer pending.

```sh
api PATCH /records/item/sword '{"fields": {"name": "Club"}}'
api POST /records/item/sword/discard "$(api GET /records/item/sword | jq '{version}')"
api GET /preview/france/item/sword    # a Saber again
```

It gives 204, and changes nothing if the record isn't pending. After the usual 400, 401, 403 and 404,
these are its refusals, in order. The last names the first `field` that's in the way. It also gives
`locales`, which is every locale whose words are in the way, in any field, each once and in byte
order. That includes the source locale.

| Refusal | Why |
|-|-|
| 409 `no_drafts` | The record's type has no drafts |
| 409 `draft_changed` | That isn't the draft's current version |
| 409 `not_published` | There's no published copy |
| 403 `not_a_writer` or `not_your_locale` | It would change the words of source text, or of a translation, that the caller has no right to edit |

## Fields

| Option | Default | Meaning |
|-|-|-|
| `name`, `kind` | | The kind is `text`, `integer`, `boolean` or `references`, such as `["item/sword"]` |
| `varies_by` | `nothing` | `language` (text only) or `country` |
| `is_required` | true | Without this field, or any record that it refers to, the record is withheld |
| `may_fall_back` | true | It may use the locale's fallbacks, or for a country the record's default |
| `may_serve_stale` | false | A stale translation is served, and marked, instead of passed over |
| `group` | none | The group's fields are served from the first locale that has them all |

## Routes

Staff send `Authorization: Bearer TOKEN`. An error looks like `{"error": CODE, "message": …}`, and
may name a `field`. Lists of records take `limit` (100, up to 1,000) and `after`, which is the
previous page's `next`. An empty `after` means the start, and one that isn't in the form of that
list's `next` gets 400 `bad_request`, with `field` set to `after`. A write may carry an
`Idempotency-Key`, so that it's safe to send again.

| Route | Who | What |
|-|-|-|
| `GET /content/:market/:type`, `…/:id` | anyone | Resolved records, with an `ETag`. A withheld or unpublished one is left out, or gets 404 |
| `GET /markets`, `GET /healthz` | anyone | |
| `POST /login` | anyone | `{name, password}` gives a `token` |
| `GET /me`, `POST /logout`, `POST /me/password` | staff | The last takes `{old_password, new_password}` |
| `GET /locales`, `GET /types`, `GET /types/:type` | staff | |
| `GET /records/:type`, `…/:id` | staff | The ids, or one record in every locale and country. With drafts it's the draft, and has a `version` |
| `GET /drafts` | staff | The pending records, each as `{record, version, is_published}` |
| `GET /preview/:market/:type`, `…/:id` | staff | What `/content` would give if every draft were published |
| `GET /locales/:locale/work` | staff | What's untranslated or stale |
| `PATCH /records/:type/:id/translations/:locale` | its translators | `{fields: {NAME: {text, from, from_revision}}}`. `from` is the locale that was read, by default the source |
| `POST /records/:type` | writers, producers | `{id, fields}`, with fields as below |
| `PATCH /records/:type/:id` | writers, producers | `{fields: {NAME: VALUE}}` sets source text (writers only), plain values and regional defaults |
| `PATCH /records/:type/:id/countries/:country` | writers, producers | `{fields: {NAME: VALUE}}` |
| `POST /records/:type/:id/discard` | writers, producers | `{version}`. See above |
| `DELETE /records/:type/:id` | producers | Deletes the published copy too |
| `POST /publish` | producers | See above |
| `PUT`, `DELETE /locales/:locale` | producers | `{fallbacks}` |
| `PUT`, `DELETE /markets/:market` | producers | `{locale, country}` |
| `PUT`, `DELETE /types/:type` | producers | `{source_locale, fields, has_drafts}` |
| `DELETE /types/:type/fields/:field` | producers | Also deletes the field's content from both copies of every record |
| `GET`, `POST /staff` | producers | `{name, password, rights}` |
| `PUT`, `DELETE /staff/:id` | producers | The rights: `{is_producer, is_writer, translates}` |
| `GET /markets/:market/readiness` | producers | The report. It also takes `only_withheld=true`, and `drafts=true` to report as if every draft were published |

A PATCH saves all of its fields or none, and a null clears one. A text that's blank or holds U+0000
gets 400 `bad_value`.

The report counts each type's records as `complete`, `partial` (served, but with something borrowed,
stale or left out) or `withheld`, and `is_ready` means that none is withheld. Its `gaps` give a
`cause` for each field that falls short: `empty`, `untranslated`, `stale`, `held_by_group`,
`no_country_value` or `unavailable_reference`.

## Backups

A copy of the data that's cut short opens with what's left, and the changes after the cut are simply
missing. So don't copy the folder while the server runs, and keep a backup in an archive that can be
tested. These steps are for the folder data/.

To take a backup, stop the server with Ctrl-C or SIGTERM, and wait for it to exit. Then run this,
start the server again, and move the archive to another machine. Keep it private, since it has the
drafts and the staff's password hashes.

    (umask 077 && tar -czf backup.tar.gz data) && gzip -t backup.tar.gz && echo 'backed up'

To restore it, stop the server, and run these. The first command sets the present data aside, and
changes nothing if the archive is damaged or cut short. `DATA_THERE` keeps the server from starting
with no data at all.

    gzip -t backup.tar.gz && { [ ! -e data ] || mv data "data.$(date +%s)"; } &&
      tar -xzf backup.tar.gz
    DATA_THERE=1 tmp/main

Everything is then as it was at the backup, including the staff, their passwords and their sessions.
So remove again anyone who has left since. The server doesn't learn of a backup that's taken this
way, and its log goes on saying that it knows of none.

## Measured limits

NOTES.md gives the sizes past which a request is refused. The limits here were measured instead, so
they vary with the machine.

Nothing is cached, and a request has 30 s. A long read waits its turn on a busy server, and gets 503
or 504 if it can't be served in time. It doesn't get 429.

- Each page of a report counts every record, so reading all of one with 100,000 gaps takes minutes.
  Use `limit=1000` for that.
- Anyone can make the server read a whole type, by listing it in a market where it's mostly withheld.
  Some six such requests a second, on a type of 100,000 records, can make a report time out. Beside
  64 long reads, a short one can wait 8 s. The server doesn't limit the public's rate, so that's the
  proxy's job.
- A copy of the data that's cut short opens with what's left, so take backups as shown above.

Other writes wait while a publish looks for losses. After 25 s it gets 422 `over_cpu` and changes
nothing. `allow_losses` skips the search. These are the sizes that reach that limit:

- Every publish checks the records that it names in each market, and gets through about 10 million
  fields, counting each once for each market. So a harmless publish of 1,000 reworded records of 40
  texts, in 1,000 markets, gets 422. Send it in parts, as 100 of those take 4 s.
- One that withdraws a record, leaves one short of a field or makes it require another also scans
  every required reference, in any country, at some 5 million a second. It then checks the records
  that it publishes, those that require a named one however indirectly, and all that these require.
  Other records' texts cost nothing, so withdrawing one of 100,000 records of 100 texts takes well
  under a second, if little requires it.
- That check gets through about 150 million fields, again counting each once for each market, and a
  required reference counts as about half a field. With 30 markets, that's some 50,000 records of 100
  texts, or 10 million references. It takes 2 s if all of 100,000 records of three fields are
  affected, or 9 s if each of those requires 25 others.

## What's proved and what's tested

What's proved holds for every input, and `stet prove` checks it. What's tested has been tried on
examples and on random inputs, by `stet test --scripts`.

The following is proved of the records that game clients get, and of the staff's previews.
src/due.stet states these rules.

- A group's fields all come from one locale, and a barred field is never borrowed. No value comes
  from outside the market's chain or from another country. Stale text is served only for a field
  that allows it, and is marked.
- A field comes from the first locale of the chain whose text it may use. A group comes from the
  first that has all of it, or else the first that has some of it, including all that it requires.
- A request for one record succeeds exactly when it, and everything that it requires however
  indirectly, has all of its required fields in that market. A page holds only such records.
- A record has exactly the fields and values that these rules give it, and each of its references
  leads to a record that the market can have.

These proofs cover the way from the saved data to the finished record, before it's written as JSON
(src/resolution.stet, src/survey.stet, src/delivery.stet). They assume that the data is valid, as
below. A request that runs short of time or memory gets an error instead, such as 504 or 507.

The following is proved of what every route saves, including routes that are added later
(src/store_rules.stet).

- The data stays valid. Content belongs to a record and a field that exist, and fits the field's
  kind, what it varies by and its source locale. Every record's type exists, and so does every locale
  that a chain, market, type, translator or translation names. That goes for both copies of a
  record, and none is pending unless its type has drafts (src/validity.stet).
- Changing source text makes all of its translations stale. Changing or removing any text makes
  those that descend from it stale, and no others. A stale translation stays so until it's saved
  again. The exception is a discard, whose texts are just as stale as the published ones
  (src/staleness.stet).
- Only writers change source text, and translators change only their own locales. There are two
  exceptions. A producer who deletes a record or a field deletes its text. A discard may put anyone's
  text back at its published revision, if the words are the same (src/authorship.stet).
- Only producers change locales, markets, types or people's rights, or delete a record. Only they
  and writers add a record or set its other values. No producer gives up their own right. The
  operator can also add a producer as the server starts.
- Making, editing or discarding a draft changes no published copy, so every market goes on getting
  the same records with the same values. With drafts, only a producer changes a published copy. A
  draft that changes, other than by a field's deletion, gets a version that no record has had
  (src/publication.stet, src/due.stet).

Where a type has drafts, the rules above on staleness and on who changes text are about the draft.

The following is proved of a publish (src/publishing.stet, src/losses.stet, src/exposure.stet).

- It succeeds only if each version that it names is current. Those drafts are then the published
  copies, the withdrawn records have none, and no draft or other record has changed. One that's
  refused changes nothing.
- Without `allow_losses`, each market still gets every record that it got, except those withdrawn.
- Each loss that the search lists is a real one, and if it counts 100 or fewer, it lists them all.

That no loss is missed, in the last two, assumes only that published content fits its field. So they
also cover an earlier build's data that has the flaws described below.

The following is proved of a discard, if the data is valid (src/discarding.stet).

- It's accepted exactly when a writer or a producer names the current version of a draft that has a
  published copy, and may edit each text whose words would change.
- The draft then holds exactly what's published, and isn't pending. No published copy, definition or
  other draft has changed.
- If the record was pending, it gets a version that no record has had. If it wasn't, or the discard
  is refused, nothing changes.
- The list of locales in its way has just those whose words it would change and the caller may not
  edit, each once and in order. That the refusal sends that list is only tested.

It's proved that a translation is accepted only if its original is at the revision that the
translator read, and isn't stale (src/editing.stet, src/passage.stet).

An edit saves the text that was sent, and a translation remembers the original that it names. It's
proved that the new text is put together that way, and that a text with a NUL is never accepted as a
value or a translation. That it's then stored is only tested.

The proofs trust the library's store, and that signing in finds the right person and their rights.
The rules on who may do what are also checked on every change, and the others aren't.

Nothing checks data that an earlier build saved, which can have two flaws. A translation's `from`
may name a locale that was deleted, and adding that locale again mends it. A text may be all
invisible or hold a NUL. It's served until someone replaces it, and can be published or brought back
by a discard.

The following is only tested.

- A valid change is accepted, and saved as it was sent, in the record, locale and country that it
  names. That goes for texts, prices and other values, and also for types, fallback chains, markets
  and people's rights. The proofs above go by whatever was saved.
- Deleting a record or a field leaves all other content alone, in both copies.
- Only staff can read drafts. `/content` reads the published copies and `/preview` the drafts, and a
  request reads the market that it names.
- The readiness report, the work list, the list of drafts and the JSON that's sent are right. Pages
  skip no record, and a bad `after` is refused (src/paging.tests).
- A valid publish is accepted, and its losses are counted exactly and listed in order. A publish or a
  discard that's refused gets the right refusal.
- Saving the same thing again keeps a version, as does deleting a field, and a definition without
  `has_drafts` keeps the setting.
- Blank text is refused (src/values.tests).
- Each kind of change to content, definitions or staff, and a publish or a discard, is saved whole,
  and once acknowledged survives crashes, power losses and disk faults (src/faults.tests,
  src/main.tests). A copy of a stopped server's data opens with all of it (test/restore.stet).
- Requests that race each other keep the rules (src/races.tests, src/main.tests), and signing in
  works.
- The public can't tell a withheld or unpublished record from one that doesn't exist, nor that a
  draft was edited or discarded, even by an `ETag`. That's apart from how long a reply takes, and
  whether a busy server turns the request away (src/delivery.tests).
- A long read doesn't fail for time on an idle server, and eight at once don't hold up short reads
  and edits (test/long_reads.stet, slow/idle_reads.stet).
- The search for losses spends no time on unrelated texts (src/losses.tests,
  slow/large_withdrawal.stet).
- The limits on locales, records, a record's size and a publish hold on the built server, with 30
  markets and millions of references, and a 10 MB record can be discarded (test/largest.stet).
  Following references takes a read only a few bytes for each (src/survey.tests).

The server is also compared with a plain model, over random edits, definitions, deletions, publishes
and discards (src/model.tests). The scripts in slow/ take minutes each, so the gate leaves them out.
Run them with `stet build && slow/run.sh`.
