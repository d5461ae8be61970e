// Posts are never renumbered, so a post is always on the same page of its thread.

pub const posts_per_page = 25

pub fn page_of(post_number: Int) -> Int { post_number.ceil_div(posts_per_page) }

expect [1, 25, 26].map(page_of) == [1, 1, 2]
