// Posts are never renumbered, so a post is always on the same page of its thread.

pub const posts_per_page = 25

pub fn page_of(post_number: Int) -> Int { post_number.ceil_div(posts_per_page) }

expect [1, 25, 26].map(page_of) == [1, 1, 2]

// Returns how many of the posts before that page haven't been read.
pub fn unread_before(page: Int, last_read: Int) -> Int {
  max(0, (page - 1) * posts_per_page - last_read)
}

expect [0, 49, 50, 51].map(last_read => unread_before(3, last_read)) == [50, 1, 0, 0]
