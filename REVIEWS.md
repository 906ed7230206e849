# Reviews

## 2027-01-08, at 2b4222a (after discards)

**No bug found.** All of this ran against the built server:

- Some 15,000 random edits, translations, definitions, deletions, publishes and discards, with 117
  kills among them, compared with a separate model. Content, previews, reports, work lists, drafts
  and losses agreed, in pages of 1, 2 and 100.
- 500 races of a discard, a publish and an edit on one version, and a discard sent again after a later
  edit, with and without its `Idempotency-Key`.
- Odd numbers, text, JSON, paths and cursors. Demoted and removed producers across restarts, a second
  server on the same folder, and a discard on data that was saved before drafts.
- The largest records, in five shapes, such as 200 locales, 676 countries, or translations 78 deep.
  Also 100,000 records with the longest names, with 100 fields, with 50 references each, and with
  five texts in all of 30 locales. Players' reads weren't held up by a long publish.

### For the owner to decide

1. **Once a translator has reworded a draft, nobody with one role can discard it.** This is the open
   question in NOTES.md. Publish "Ends Monday" with its French, have a writer change it, and have the
   translator follow. The writer's discard gets 403 `not_your_locale`, the producer's gets 403
   `not_a_writer`, and the translator's gets 403 `not_an_editor`. The work list sends translators to
   that very draft, so with 29 locales this may be the usual case. The ticket says only that a
   discard is "for writers and producers".
2. **The search for losses reaches its 25 s sooner than README.md suggests,** which is at some 10
   million required references. Below is the time to withdraw one record of 100,000, in 30 markets.
   The ticket's "few fields" worked each time. Past the limit, the only way on is `allow_losses`,
   which checks nothing. Logins wait too, and an edit that queued with three such publishes got 503.

   | Each record has | Result |
   |-|-|
   | Five texts, in 30 locales | 7 s |
   | Three texts, and 25 required references to random records | 12 to 15 s |
   | The same, with references that differ between two countries | 15 to 25 s |
   | 40 texts, and no references | 22 s |
   | 100 texts, and no references | 422 `over_cpu`, three times of three |

   At that last size, deleting an unused locale also got 422 once in seven tries.
3. **A data file that's cut short opens with what's left.** After `data/state.1` was cut in the middle
   of its saved changes, as by an unfinished copy, the server started and an acknowledged record got
   404. Its log spoke only of one incomplete byte. That's how the store starts after a crash, so it
   isn't counted as a bug, but README.md says to take a backup without saying how (`stet doc BACKUPS`).
