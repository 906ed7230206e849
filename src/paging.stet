// Reads a list's `after`, and refuses one that isn't in the form of that list's `next`.
//
// A `next` names the last record of its page. Only its form is checked, so it still works once that
// record is gone, and tells nobody which records exist.
import error
import server/http
import server/store
import ./content { RecordKey }
import ./names { Name }
import ./state { Record, State }

pub type PageSize = Int where 1 <= it <= 1_000

// An empty `after` is none.
pub data Paging is http.Query { after: Text? = none, limit: PageSize = 100 }

// `page_of` ends its `next` with this, so that one that's cut short isn't taken for another record.
const end_mark = "~"

pub fn read_after<T: Owned>(after: Text?, parse: fn(Str) -> T?) -> T? {
  text = try after
  parse(text)
    else fail error.with_field(error.bad_request("must be an earlier page's next"), "after")
}

// Returns a page of the records of one type, or of all, that `to_item` has an item for.
pub fn page_of<Item: Owned + Copy>(
  state: State,
  type_name: Name?,
  paging: Paging,
  to_item: fn(RecordKey, Record) -> Item?,
) -> store.Page<Item> {
  after = read_after(paging.after, text => {
    key = try content.parse_key(try text.strip_suffix(end_mark))
    if type_name is none or type_name == key.0 { some(key) } else { none }
  })

  var rows = state.records.all()
  if type_name is some(name) { rows = rows.under(name) }
  if after is some(key) { rows = rows.after(key) }

  // The store's own cursors go unused, since it starts again on one that it can't read.
  page = rows.page<(RecordKey, Item)>("", paging.limit, (key, record) => {
    (key, try to_item(key, record))
  })

  last = if page.next is none { none } else { page.items.last()?.0 }
  store.Page {
    items: page.items.map(((_, item)) => item),
    next: last.map(key => content.key_text(key) + end_mark),
  }
}
