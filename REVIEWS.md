# Reviews

Each review describes the commit that it names. Since these two, the player's 500 has been fixed, a
refused discard lists the locales in its way, and the search for losses skips unrelated records.
README.md has the limits that remain.

## 2027-01-08, at 2b4222a (after discards)

**No bug found.** All of this ran against the built server:

- Some 15,000 random edits, translations, definitions, deletions, publishes and discards, with 117
  kills among them, compared with a separate model. Content, previews, reports, work lists, drafts
  and losses agreed, in pages of 1, 2 and 100.
- 500 races of a discard, a publish and an edit on one version, and a discard sent again after a later
  edit, with and without its `Idempotency-Key`.
- Odd numbers, text, JSON, paths and cursors. Demoted and removed producers across restarts, a second
  server on the same folder, and a discard on data that was saved before drafts.
- The largest records, in five shapes, such as 200 locales, 676 countries, or translations 78 deep.
  Also 100,000 records with the longest names, with 100 fields, with 50 references each, and with
  five texts in all of 30 locales. Players' reads weren't held up by a long publish.

### For the owner to decide

1. **Once a translator has reworded a draft, nobody with one role can discard it.** This is the open
   question in NOTES.md. Publish "Ends Monday" with its French, have a writer change it, and have the
   translator follow. The writer's discard gets 403 `not_your_locale`, the producer's gets 403
   `not_a_writer`, and the translator's gets 403 `not_an_editor`. The work list sends translators to
   that very draft, so with 29 locales this may be the usual case. The ticket says only that a
   discard is "for writers and producers".
2. **The search for losses reaches its 25 s sooner than README.md suggests,** which is at some 10
   million required references. Below is the time to withdraw one record of 100,000, in 30 markets.
   The ticket's "few fields" worked each time. Past the limit, the only way on is `allow_losses`,
   which checks nothing. Logins wait too, and an edit that queued with three such publishes got 503.

   | Each record has | Result |
   |-|-|
   | Five texts, in 30 locales | 7 s |
   | Three texts, and 25 required references to random records | 12 to 15 s |
   | The same, with references that differ between two countries | 15 to 25 s |
   | 40 texts, and no references | 22 s |
   | 100 texts, and no references | 422 `over_cpu`, three times of three |

   At that last size, deleting an unused locale also got 422 once in seven tries.
3. **A data file that's cut short opens with what's left.** After `data/state.1` was cut in the middle
   of its saved changes, as by an unfinished copy, the server started and an acknowledged record got
   404. Its log spoke only of one incomplete byte. That's how the store starts after a crash, so it
   isn't counted as a bug, but README.md says to take a backup without saying how (`stet doc BACKUPS`).

## 2027-01-08, at 2a07d1c (the same code, where the first review didn't look)

**One bug found.** All of this ran against the built server, and went right except as listed below:

- README.md's commands as they're written, and conditional, ranged and `HEAD` requests.
- Odd names and passwords, 263 staff, 50 logins at once, and a new producer added at startup. Ended
  sessions and a deletion's `Idempotency-Key` across a kill.
- Full memory, a file that can't grow, and a data folder behind a link. Also 180,000 edits, publishes
  and discards of 80 KB records, by 8 callers at once, with 40 kills. Nothing acknowledged was lost.
- Each paged list to its end at 100,000 records, thousands of slow reads, and strangers who keep the
  server busy.
- 1,000 markets, 1,000 types, a record whose JSON takes 60 MB, and deleting a field from both copies
  of 100,000 records.

### Bugs

1. **An idle server sometimes gives a player 500 for content that's available.**
   - Input: a type `q` with two texts that vary by language and a required `needs` of references, and
     the records `000000` to `099999`, each of which needs the one before. The market's locale falls
     back to the source. One client reads `GET /content/:market/q` page by page, and nobody else calls.
   - Right answer: 200 for every page. Each record is available, NOTES.md gives a request 30 s, and
     even the last page takes only 0.4 s.
   - What it did: 2 pages of 1,000 got 500 `over_cpu`, "this needs more CPU time than a request's
     limit of 250 ms". An earlier run, on another fresh server, failed at `after=071899`. The reply
     has `x-should-retry: false`, though the same request nearly always works the next time.
   - To see it sooner: it strikes reads that take just about 250 ms, while slower ones succeed. So move
     `after` or the id up or down to keep replies near that time, which here was at 70,000 to 83,000.
     That gave 500 for 11 pages of 1,133, and for 7 single records of 1,162. With 30,000 records of ten
     texts, each needing the 25 before, it was 5 pages of 1,540. With no references, some 2,700 lists
     and reports of about that length all succeeded.

### For the owner to decide

1. **Reading all of a large report takes minutes.** Nothing is cached, as NOTES.md says, and each page
   counts every record again. With 100,000 records that all have gaps, one market's report took 61 s
   with three fields and 159 s with eleven, at `limit=1000`. At the default limit, the second took
   1.4 s a page, which comes to 24 minutes. The whole work list for those records took 3 s. Listing
   the chain of records in the bug above slows down in the same way, to 167 s at the default limit.
2. **Strangers can keep a producer from getting a report.** This is the gap that NOTES.md leaves to the
   proxy, and some six requests a second were enough. With 64 callers listing a type whose 100,000
   records were withheld, a report that takes 1.4 s got 504. With 8 callers it took 4 s. Small reads
   and edits weren't held up.
3. **With 1,000 markets, even a harmless publish can run out of time.** Publishing one reworded text in
   each of 1,000 records took 9 s with five fields each, and got 422 `over_cpu` with twenty. Every
   field could fall back, so nothing could be lost. README.md warns only of publishes that might lose
   something.
