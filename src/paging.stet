// Divides a long list into pages, which are numbered from 1.

// An empty list has one page.
pub fn count(items: Size, per_page: Size) -> Size {
  require per_page > 0

  max(items.ceil_div(per_page), 1)
}

// An address can name any page, so one that's out of range gives the nearest.
pub fn page<T: Copy>(items: [T], number: Int, per_page: Size) -> List<T> {
  require per_page > 0

  first = (number.clamp(1, count(items.size, per_page)) - 1) * per_page
  items[first..min(first + per_page, items.size)].list()
}

test "the pages have each item once, in order" (items: List<u8>, size: u8) {
  per_page = Int(size) % 5 + 1
  pages = List.filled_by(count(items.size, per_page), i => page(items, i + 1, per_page))
  expect pages.flat_map(it => it) == items
  expect pages.all(it => it.size <= per_page and it.is_empty() == items.is_empty())
}
