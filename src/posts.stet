// A thread's posts.
import server/backend { Tx, User }
import ./access
import ./state { Body, Post, State, Thread }

// Returns the new post's number.
export mutation reply(user: User, edit db: State, edit tx: Tx, thread_id: Text, body: Body) -> Int {
  append(edit db, tx, thread_id, access.thread(db, user, thread_id), body)
}

// Every post is added here. Changes take effect one at a time, so a reply from a second window is
// checked against a thread that already has the first.
pub fn append(edit db: State, tx: Tx, thread_id: Str, thread: Thread, body: Body) -> Int {
  access.check_turn(db, thread_id, thread, tx.user_id, tx.now)

  number = db.post_count(thread_id) + 1
  post = Post { author_id: tx.user_id, at: tx.now, content: :written(body) }
  db.posts.insert((thread_id, number), post)
  db.threads.put(thread_id, Thread { ..thread, last_post_at: tx.now })
  number
}
