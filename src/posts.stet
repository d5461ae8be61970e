// A thread's posts.
import server/backend { Tx, User }
import ../share/paging { posts_per_page }
import ./access { Takedown }
import ./account
import ./state { Body, Content, Post, State, Thread }

pub data ShownPost {
  key number: Int,
  author_id: Text,
  author: Text,
  at: Moment,
  content: Content,
  takedown: Takedown?,
}

pub data PostPage { number: Size, page_count: Size, posts: List<ShownPost> }

// Gives the nearest page if there's none with that number.
export query page(user: User, db: State, thread_id: Text, wanted: Int) -> PostPage {
  _ = access.thread(db, user, thread_id)
  post_count = db.post_count(thread_id)
  page_count = paging.page_of(post_count)
  number = wanted.clamp(1, page_count)
  skipped = (number - 1) * posts_per_page
  size = min(posts_per_page, post_count - skipped)
  posts = List.filled_by(size, i => shown(db, user, thread_id, skipped + i + 1))
  PostPage { number, page_count, posts }
}

fn shown(db: State, user: User, thread_id: Str, number: Int) -> ShownPost {
  saved = access.post(db, user, thread_id, number)
  ShownPost {
    number,
    author_id: saved.author_id,
    author: account.name_of(db, saved.author_id),
    at: saved.at,
    content: saved.content,
    takedown: if saved.content is :written(_) { access.takedown_for(user, saved) } else { none },
  }
}

// Returns the new post's number.
export mutation reply(user: User, edit db: State, edit tx: Tx, thread_id: Text, body: Body) -> Int {
  append(edit db, tx, thread_id, access.thread(db, user, thread_id), body)
}

// Every post is added here. Changes take effect one at a time, so a reply from a second window is
// checked against a thread that already has the first.
pub fn append(edit db: State, tx: Tx, thread_id: Str, thread: Thread, body: Body) -> Int {
  access.check_turn(db, thread_id, thread, tx.user_id, tx.now)

  number = db.post_count(thread_id) + 1
  post = Post { author_id: tx.user_id, at: tx.now, content: :written(body) }
  db.posts.insert((thread_id, number), post)
  db.threads.put(thread_id, Thread { ..thread, last_post_at: tx.now })
  number
}

// The row stays, so that the post still counts. Its words can't have changed since they were shown,
// so its number is enough to say what the user decided on.
export mutation take_down(user: User, edit db: State, thread_id: Text, number: Int, how: Takedown) {
  var post = access.post_to_take_down(db, user, thread_id, number, how)
  if post.content is not :written(_) { return }
  post.content = if how is :withdraw { :withdrawn } else { :removed }
  db.posts.put((thread_id, number), post)
}
