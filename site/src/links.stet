import ../../share/paging

pub fn to_post(thread_id: Str, number: Int) -> Href {
  "/threads/{thread_id}?page={paging.page_of(number)}#post-{number}"
}
