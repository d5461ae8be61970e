// Posts are never renumbered, so a post is always on the same page of its thread.

pub const posts_per_page = 25

pub fn page_of(post_number: Int) -> Int { post_number.ceil_div(posts_per_page) }

expect [1, 25, 26].map(page_of) == [1, 1, 2]

// Returns how many of the posts before that page haven't been read.
pub fn unread_before(page: Int, last_read: Int) -> Int {
  max(0, (page - 1) * posts_per_page - last_read)
}

expect [0, 49, 50, 51].map(last_read => unread_before(3, last_read)) == [50, 1, 0, 0]

// The queue and a member's own requests go by page numbers, since a cursor would show a row's
// serial.
pub const requests_per_page = 20

pub data Span { number: Size, page_count: Size, from: Size, to: Size }

// Says which of that many requests are on a page, or on the nearest if there's none with that
// number.
pub fn span_of_requests(total: Size, wanted: Int) -> Span {
  page_count = max(1, total.ceil_div(requests_per_page))
  number = wanted.clamp(1, page_count)
  Span {
    number,
    page_count,
    from: (number - 1) * requests_per_page,
    to: min(total, number * requests_per_page),
  }
}

expect span_of_requests(0, 0) == Span { number: 1, page_count: 1, from: 0, to: 0 }
expect span_of_requests(40, 3) == Span { number: 2, page_count: 2, from: 20, to: 40 }
expect span_of_requests(41, 3) == Span { number: 3, page_count: 3, from: 40, to: 41 }
