// Long lists are sent a page at a time. A reply's `next` is the `from` of the following page.
import json
import ./spans { Position }

pub const max_limit = 200

// A page ends early once it's this large. A quotation is never shortened to fit.
const full_page_size = 1 << 20

pub data Paging {
  from: Size = 0,
  limit: Int = 20,
  context: Position = 40,  // The number of characters to show on each side of a quotation.
} where 1 <= limit <= max_limit

// Adds `items` and `next` to a reply. `rest` starts at this page's first item, and `from_of` gives
// the `from` that would start a page at one of its indexes. Items with the same `from` stay on one
// page, since `next` couldn't point between them.
pub fn add_page<T, E>(
  take reply: json.Writer,
  rest: [T],
  paging: Paging,
  from_of: fn(Size) -> Int,
  render: fn(T) -> Text fails E,
) -> json.Writer {
  var items = List<Text>(), size = 0
  for index, item in rest {
    is_full = index >= paging.limit or size >= full_page_size
    if is_full and from_of(index) != from_of(index - 1) { break }
    rendered = render(item)
    size += rendered.size
    items.push(rendered)
  }

  next = if items.size < rest.size { some(from_of(items.size)) } else { none }
  reply.raw_list("items", items).int("next", next)
}
