// How a thread and its posts agree, which the list of threads and the page of posts rely on.
part of state

fn posts_are_numbered(before: State, after: State) -> Bool {
  after.posts.all_changes(before.posts, ((thread_id, number), old_post, new_post) => {
    if old_post is not none { return new_post is not none }
    1 <= number <= after.posts.count_under(thread_id)
      and (number == 1 or after.posts.has((thread_id, number - 1)))
  })
}

fn answers_look_back(before: State, after: State) -> Bool {
  after.posts.all_changes(before.posts, ((thread_id, number), old_post, new_post) => {
    earlier = new_post?.answers else return true
    old_post?.answers == earlier or (earlier != number and after.posts.has((thread_id, earlier)))
  })
}

// A change to either table could make them disagree.
fn threads_match_posts(before: State, after: State) -> Bool {
  after.threads.all_changes(before.threads, (id, old_thread, new_thread) => {
    old_thread?.last_post_at == new_thread?.last_post_at or has_time_of_last_post(after, id)
  })
    and after.posts.all_changes(before.posts, ((thread_id, _), old_post, new_post) => {
      old_post?.at == new_post?.at or has_time_of_last_post(after, thread_id)
    })
}

fn has_time_of_last_post(db: State, id: Str) -> Bool {
  db.threads.get(id) is some(thread)
    and db.posts.get((id, db.posts.count_under(id)))?.at == thread.last_post_at
}
