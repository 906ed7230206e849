import server/scenarios { Reply, TestClient, anonymous, kill, start }
import ./studio { add_record, refusal, with_server }

const named_item = `
  {"source_locale":"en","has_drafts":true,
    "fields":[{"name":"name","kind":"text","varies_by":"language"}]}
  `

// Each paged list, and the path in its reply to a record's id or name.
table Listing | path: Str                            | items: Str | name: Str {
  drafts      | "/drafts?"                           | "records"  | ".record"
  work        | "/locales/fr/work?"                  | "records"  | ".record"
  ids         | "/records/item?"                     | "ids"      | ""
  preview     | "/preview/fr/item?"                  | "records"  | ".id"
  report      | "/markets/fr/readiness?drafts=true&" | "gaps"     | ".record"
  content     | "/content/fr/item?"                  | "records"  | ".id"
}

const for_staff: List<Listing> = [:drafts, :work, :ids, :preview, :report]

fn Listing.read(self, client: TestClient, after: Str, limit: Int = 100) -> Reply {
  client.get("{@path}limit={limit}&after={after.percent_encode()}")
}

fn Listing.ids_after(self, client: TestClient, after: Str) -> List<Text> {
  page = @read(client, after)
  List.filled_by(page.int_at("{@items}.size"), at => {
    Text(page.text_at("{@items}.{at}{@name}").trim_prefix("item/"))
  })
}

fn Listing.refuses(self, client: TestClient, after: Str) -> Bool {
  reply = @read(client, after)
  reply.status() == 400
    and refusal(reply) == "400 bad_request"
    and reply.text_at("field") == "after"
}

// The scene gets a producer who's also a writer, in a studio with these unpublished items.
fn with_items(ids: [Str], scene: fn(TestClient)) {
  with_server(() => {
    pat = studio.log_in("pat")
    studio.add_thirty_markets(pat)
    expect pat.put("/types/item", named_item).status() == 201
    ada = studio.hire(pat, "ada", `{"is_producer":true,"is_writer":true}`)
    for id in ids {
      expect add_record(ada, "item/{id}", `{"name":"Arms"}`).status() == 201
    }

    scene(ada)
  })
}

test "a list refuses a bad after, and starts at an empty one" with scenarios {
  with_items(["axe", "bow", "sword"], ada => {
    for listing in for_staff {
      expect listing.refuses(ada, "item/BOW")
      expect listing.ids_after(ada, "") == ["axe", "bow", "sword"]
    }

    expect Listing.drafts.refuses(ada, "zzz") and Listing.work.refuses(ada, "zzz")
    expect Listing.content.refuses(anonymous(), "item/BOW")
    for after in ["bow", "zzz"] {
      page = Listing.content.read(anonymous(), after)
      expect page.status() == 200 and page.body == `{"records":[]}`
    }
  })
}

test "a next still works after a restart, once its record is gone" with scenarios {
  with_items(["axe", "bow", "sword"], ada => {
    nexts = for_staff.map(listing => Text(listing.read(ada, "", limit: 2).text_at("next")))
    expect ada.delete("/records/item/bow").status() == 204
    kill()
    start([])
    for at, listing in for_staff { expect listing.ids_after(ada, nexts[at]) == ["sword"] }
  })
}

// One id begins another, so a `next` that's cut short could name a real record.
const similar_ids = ["0", "00", "000", "a-b", "a_b"]

fn nexts_of(listing: Listing, client: TestClient) -> List<Text> {
  List.filled_by(similar_ids.size - 1, at => Text(listing.read(client, "", at + 1).text_at("next")))
}

test "every list goes on from its own next, and refuses one with anything foreign in it"
    with scenarios {
  listing = each(Listing.all)
  with_items(similar_ids, ada => {
    if listing is :content {
      keys = similar_ids.map(id => "item/{id}")
      expect studio.send_publish(ada, keys.map(key => studio.draft_of(ada, key))).status() == 204
    }

    for page, next in nexts_of(listing, ada) {
      expect listing.ids_after(ada, next) == similar_ids[page + 1..].map(id => Text(id))
      for at in 0..=next.size {
        for foreign in [" ", "!", "é", "\u{0}", "//", "a".repeat(65)] {
          expect listing.refuses(ada, "{next[..at]}{foreign}{next[at..]}")
        }
      }
    }
  })
}

// The other lists' `next` is just a record's id or name, so part of one may be in the same form.
test "drafts, work and ids refuse a next that's cut short anywhere" with scenarios {
  listing = each(Listing.drafts, Listing.work, Listing.ids)
  with_items(similar_ids, ada => {
    for next in nexts_of(listing, ada) {
      for size in 1..next.size { expect listing.refuses(ada, next[..size]) }
    }
  })
}

test "a type's ids don't go on from another type's next" with scenarios {
  with_items(similar_ids, ada => {
    other = each("hat", "quest")
    expect ada.put("/types/{other}", named_item).status() == 201
    for id in ["a", "b"] {
      expect add_record(ada, "{other}/{id}", "\{}").status() == 201
    }

    expect Listing.ids.refuses(ada, ada.get("/records/{other}?limit=1").text_at("next"))
  })
}
