import server/scenarios { Reply, TestClient, anonymous, kill, start }
import ./studio {
  Studio, add_record, listed, refusal, text_field, type_with, with_drafts, with_studio_of,
}

const named_item = with_drafts(type_with([text_field("name")]))

// Each paged list, where its reply has the items, and which member of an item names its record.
table Listing | path: Str                            | items: Str | members: [Str] {
  drafts      | "/drafts?"                           | "records"  | ["record"]
  work        | "/locales/fr/work?"                  | "records"  | ["record"]
  ids         | "/records/item?"                     | "ids"      | []
  preview     | "/preview/fr/item?"                  | "records"  | ["id"]
  report      | "/markets/fr/readiness?drafts=true&" | "gaps"     | ["record"]
  content     | "/content/fr/item?"                  | "records"  | ["id"]
}

const for_staff: List<Listing> = [:drafts, :work, :ids, :preview, :report]

fn Listing.read(self, client: TestClient, after: Str, limit: Int = 100) -> Reply {
  client.get("{@path}limit={limit}&after={after.percent_encode()}")
}

fn Listing.ids_after(self, client: TestClient, after: Str) -> List<Text> {
  listed(@read(client, after), @items, @members).map(name => Text(name.trim_prefix("item/")))
}

fn Listing.refuses(self, client: TestClient, after: Str) -> Bool {
  reply = @read(client, after)
  reply.status() == 400
    and refusal(reply) == "400 bad_request"
    and reply.text_at("field") == "after"
}

// The scene gets the producer of a studio with these unpublished items.
fn with_items(ids: [Str], scene: fn(TestClient)) {
  with_studio_of(:thirty, [("item", named_item)], (Studio { pat, wes, .. }) => {
    for id in ids {
      expect add_record(wes, "item/{id}", `{"name":"Arms"}`).status() == 201
    }

    scene(pat)
  })
}

test "a list refuses a bad after, and starts at an empty one" with scenarios {
  with_items(["axe", "bow", "sword"], pat => {
    for listing in for_staff {
      expect listing.refuses(pat, "item/BOW")
      expect listing.ids_after(pat, "") == ["axe", "bow", "sword"]
    }

    expect Listing.drafts.refuses(pat, "zzz") and Listing.work.refuses(pat, "zzz")
    expect Listing.content.refuses(anonymous(), "item/BOW")
    for after in ["bow", "zzz"] {
      page = Listing.content.read(anonymous(), after)
      expect page.status() == 200 and page.body == `{"records":[]}`
    }
  })
}

test "a bad after is refused only once the caller is let in and the list is found" with scenarios {
  with_studio_of(:two, [("item", named_item)], (Studio { pat, wes, .. }) => {
    expect pat.get("/content/usa/item?after=BAD").status() == 400
    for path in [
      "/content/mars/item", "/content/usa/pet", "/records/pet", "/locales/de/work",
      "/markets/mars/readiness",
    ] {
      expect pat.get("{path}?after=BAD").status() == 404
    }

    expect wes.get("/markets/usa/readiness?after=BAD").status() == 403
    expect anonymous().get("/drafts?after=BAD").status() == 401
  })
}

test "a next still works after a restart, once its record is gone" with scenarios {
  with_items(["axe", "bow", "sword"], pat => {
    nexts = for_staff.map(listing => Text(listing.read(pat, "", limit: 2).text_at("next")))
    expect pat.delete("/records/item/bow").status() == 204
    kill()
    start([])
    for at, listing in for_staff { expect listing.ids_after(pat, nexts[at]) == ["sword"] }
  })
}

// One id begins another, so a `next` that's cut short could name a real record.
const similar_ids = ["0", "00", "000", "a-b", "a_b"]

fn nexts_of(listing: Listing, client: TestClient) -> List<Text> {
  List.filled_by(similar_ids.size - 1, at => Text(listing.read(client, "", at + 1).text_at("next")))
}

test "every list goes on from its own next, and refuses one with anything foreign in it"
    with scenarios {
  listing = each(Listing.all)
  with_items(similar_ids, pat => {
    if listing is :content {
      keys = similar_ids.map(id => "item/{id}")
      expect studio.send_publish(pat, keys.map(key => studio.draft_of(pat, key))).status() == 204
    }

    for page, next in nexts_of(listing, pat) {
      expect listing.ids_after(pat, next) == similar_ids[page + 1..].map(id => Text(id))
      for at in 0..=next.size {
        for foreign in [" ", "!", "é", "\u{0}", "//", "a".repeat(65)] {
          expect listing.refuses(pat, "{next[..at]}{foreign}{next[at..]}")
        }
      }
    }
  })
}

// The other lists' `next` is just a record's id or name, so part of one may be in the same form.
test "drafts, work and ids refuse a next that's cut short anywhere" with scenarios {
  listing = each(Listing.drafts, Listing.work, Listing.ids)
  with_items(similar_ids, pat => {
    for next in nexts_of(listing, pat) {
      for size in 1..next.size { expect listing.refuses(pat, next[..size]) }
    }
  })
}

test "a type's ids don't go on from another type's next" with scenarios {
  with_items(similar_ids, pat => {
    other = each("hat", "quest")
    expect pat.put("/types/{other}", named_item).status() == 201
    for id in ["a", "b"] {
      expect add_record(pat, "{other}/{id}", "\{}").status() == 201
    }

    expect Listing.ids.refuses(pat, pat.get("/records/{other}?limit=1").text_at("next"))
  })
}
