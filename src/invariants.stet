// How a thread and its posts agree, which the list of threads and the page of posts rely on.
part of state

fn posts_are_numbered(before: State, after: State) -> Bool {
  after.posts.all_changes(before.posts, ((thread_id, number), old_post, new_post) => {
    if old_post is not none { return new_post is not none }
    1 <= number <= after.posts.count_under(thread_id)
      and (number == 1 or after.posts.has((thread_id, number - 1)))
  })
}

fn answers_look_back(before: State, after: State) -> Bool {
  after.posts.all_changes(before.posts, ((thread_id, number), old_post, new_post) => {
    earlier = new_post?.answers else return true
    old_post?.answers == earlier or (earlier != number and after.posts.has((thread_id, earlier)))
  })
}

// A change to either table could make them disagree.
fn threads_match_posts(before: State, after: State) -> Bool {
  after.threads.all_changes(before.threads, (id, old_thread, new_thread) => {
    old_thread?.last_post_at == new_thread?.last_post_at or has_time_of_last_post(after, id)
  })
    and after.posts.all_changes(before.posts, ((thread_id, _), old_post, new_post) => {
      old_post?.at == new_post?.at or has_time_of_last_post(after, thread_id)
    })
}

fn has_time_of_last_post(db: State, id: Str) -> Bool {
  db.threads.get(id) is some(thread)
    and db.posts.get((id, db.posts.count_under(id)))?.at == thread.last_post_at
}

// What those checks add up to. It's true of every State that the server ever has.
pub spec fn State.is_valid(self) -> Bool {
  (every id: Text { is_valid_thread(self, id) })
    and every key: InThread { is_valid_post(self, key) }
}

spec fn is_valid_thread(db: State, id: Text) -> Bool {
  count = db.posts.count_in(:under(id))
  thread = db.threads.row(id) else return true
  count <= Int.max_value() and db.posts.row((id, count))?.at == thread.last_post_at
}

spec fn is_valid_post(db: State, key: InThread) -> Bool {
  post = db.posts.row(key) else return true
  (id, number) = key
  db.threads.row(id) is not none
    and number >= 1
    and (number == 1 or db.posts.row((id, number - 1)) is not none)
    and (if post.answers is some(earlier) { db.posts.row((id, earlier)) is not none })
}

pub proof fn new_state_is_valid() { claim State {}.is_valid() }

// The threads and posts differ just by a new post at the end of that thread, which may be new too.
pub spec fn State.has_appended(self, was: State, id: Text, answers: Int?) -> Bool {
  number = @posts.count_in(:under(id))
  number == was.posts.count_in(:under(id)) + 1
    and number <= Int.max_value()
    and @posts.differs_only_at(was.posts, (id, number))
    and @threads.differs_only_at(was.threads, id)
    and (every other: Text {
      other == id or @posts.count_in(:under(other)) == was.posts.count_in(:under(other))
    })
    and @posts.row((id, number)) is some(post)
    and post.answers == answers
    and @threads.row(id)?.last_post_at == post.at
}

pub proof fn appending_keeps_valid(was: State, db: State, id: Text, answers: Int?) {
  require was.is_valid(), db.has_appended(was, id, answers)
  require if answers is some(earlier) { was.posts.row((id, earlier)) is not none }
  claim db.is_valid()

  prove is_valid_thread(was, id)
  prove every other: Text { is_valid_thread(db, other) }
  prove every key: InThread { is_valid_post(db, key) }
}

// A thread has a post at every number up to its count.
pub proof fn no_number_is_skipped(db: State, id: Text) {
  claim if db.is_valid() {
    every key: InThread {
      if key.0 == id and 1 <= key.1 <= db.posts.count_in(:under(id)) {
        db.posts.row(key) is not none
      }
    }
  }

  if db.is_valid() and db.threads.row(id) is not none {
    has_earlier_posts(db, (id, db.posts.count_in(:under(id))))
  }
}

proof fn has_earlier_posts(db: State, last: InThread) {
  require db.is_valid(), db.posts.row(last) is not none
  claim every key: InThread {
    if key.0 == last.0 and 1 <= key.1 <= last.1 { db.posts.row(key) is not none }
  }

  decreases last.1

  if last.1 > 1 { has_earlier_posts(db, (last.0, last.1 - 1)) }
}

// A proof can follow a mutation's edits, but the rows that a release starts with could be anything.
fn State.has_valid_rows(self) -> Bool {
  claim if result { @is_valid() }

  @threads.all().keys().all(id => has_time_of_last_post(self, id))
    and @posts.all().keys().all(key => is_in_place(self, key))
}

// This runs, and is proved to imply `is_valid_post`, which is only for claims.
fn is_in_place(db: State, key: InThread) -> Bool {
  (id, number) = key
  db.threads.has(id)
    and (number == 1 or (number > 1 and db.posts.has((id, number - 1))))
    and (db.posts.get(key)?.answers is not some(earlier) or db.posts.has((id, earlier)))
}
