// A thread's posts.
import server/backend { Tx, User }
import ../share/formatting
import ../share/pace
import ../share/paging { posts_per_page }
import ./access { Reporting, Takedown }
import ./account
import ./moderation
import ./requests
import ./roles { Role }
import ./state { Body, Content, InThread, Post, RequestKey, State, Thread, post_of }

pub data ShownPost {
  key number: Int,
  author_id: Text,
  author: Text,
  is_mine: Bool,
  at: Moment,
  content: Content,
  answers: Excerpt?,
  takedown: Takedown?,
  reporting: Reporting,
}

pub data PostPage { number: Size, page_count: Size, posts: List<ShownPost> }

// Gives the nearest page if there's none with that number.
export query page(user: User, db: State, thread_id: Text, wanted: Int) -> PostPage {
  claim if db.is_valid() { succeeds == db.threads.has(thread_id) }

  proof state.no_number_is_skipped(db, thread_id)
  _ = access.thread(db, user, thread_id)
  post_count = db.post_count(thread_id)
  page_count = paging.page_of(post_count)
  number = wanted.clamp(1, page_count)
  skipped = (number - 1) * posts_per_page
  size = min(posts_per_page, post_count - skipped)
  posts = List.filled_by(size, i => shown(db, user, thread_id, skipped + i + 1))
  PostPage { number, page_count, posts }
}

fn shown(db: State, user: User, thread_id: Str, number: Int) -> ShownPost {
  claim if db.is_valid() and db.posts.has((thread_id, number)) { succeeds }

  saved = access.post(db, user, thread_id, number)
  ShownPost {
    number,
    author_id: saved.author_id,
    author: account.name_of(db, saved.author_id),
    is_mine: saved.author_id == user.id,
    at: saved.at,
    content: saved.content,
    answers: saved.answers.map(earlier => excerpt_of(db, user, thread_id, earlier)),
    takedown: if saved.content is :written(_) { access.takedown_for(user, saved) } else { none },
    reporting: access.reporting(db, user, thread_id, number, saved),
  }
}

// The start of a post, to show above an answer to it. It's never saved, so that its words go when
// the post's do.
pub data Excerpt { number: Int, author: Text, words: Text? }

export query excerpt(user: User, db: State, thread_id: Text, number: Int) -> Excerpt {
  excerpt_of(db, user, thread_id, number)
}

fn excerpt_of(db: State, user: User, thread_id: Str, number: Int) -> Excerpt {
  saved = access.post(db, user, thread_id, number)
  Excerpt {
    number,
    author: account.name_of(db, saved.author_id),
    words: if saved.content is :written(body) { formatting.excerpt(body) } else { none },
  }
}

pub data Reply { body: Body, answers: Int? = none }

// Returns the new post's number.
export mutation reply(
  user: User,
  edit db: State,
  edit tx: Tx,
  thread_id: Text,
  written: Reply,
) -> Int {
  // The rules would all hold if every reply were refused, so this says just when one isn't.
  spec was = old db
  claim succeeds
    == (was.threads.row(thread_id) is some(saved)
      and (if written.answers is some(earlier) { was.posts.has((thread_id, earlier)) })
      and not was.is_at_daily_limit(tx.user_id, tx.now)
      and (saved.exempt_ids.has(tx.user_id)
        or pace.wait_for(was.last_ten(thread_id), tx.user_id, saved.share, tx.now) is none))

  // It saves what was written, in the thread that it was meant for, and touches no other post.
  claim if succeeds {
    result == was.posts.count_under(thread_id) + 1
      and db.posts.differs_only_at(was.posts, (thread_id, result))
      and db.posts.row((thread_id, result)) is some(post)
      and post.content == :written(written.body)
      and post.answers == written.answers
  }

  // The proof of the invariants doesn't find this by itself.
  claim if was.is_valid() and succeeds { db.is_valid() }

  thread = access.thread(db, user, thread_id)
  if written.answers is some(earlier) { _ = access.post(db, user, thread_id, earlier) }
  number = append(edit db, tx, thread_id, thread, written)
  proof {
    if was.is_valid() {
      state.appending_keeps_valid(was, db, thread_id, written.answers)
    }
  }

  number
}

// Every post is added here. Changes take effect one at a time, so a reply from a second window is
// checked against a thread that already has the first.
pub fn append(edit db: State, tx: Tx, thread_id: Str, thread: Thread, written: Reply) -> Int {
  // The proofs of the rules and the invariants don't find these by themselves.
  claim if succeeds { db.has_appended(old db, thread_id, written.answers) }
  claim if succeeds { db.has_current_asks(thread_id, tx.now) }

  access.check_daily_limit(db, tx.user_id, tx.now)
  access.check_turn(db, thread_id, thread, tx.user_id, tx.now)

  number = db.post_count(thread_id) + 1
  Reply { body, answers } = written
  post = Post { author_id: tx.user_id, at: tx.now, content: :written(body), answers }
  db.posts.insert((thread_id, number), post)
  db.threads.put(thread_id, Thread { ..thread, last_post_at: tx.now })
  requests.review_asks(edit db, thread_id, thread, tx.now, :wait_ended)
  number
}

// The row stays, so that the post still counts. Its words can't have changed since they were shown,
// so its number is enough to say what the user decided on.
export mutation take_down(
  user: User,
  edit db: State,
  edit tx: Tx,
  thread_id: Text,
  number: Int,
  how: Takedown,
) {
  // An author can always withdraw a post, and a moderator can always remove someone else's.
  claim succeeds
    == ((old db).posts.row((thread_id, number)) is some(saved)
      and if how is :withdraw {
        saved.author_id == user.id
      } else {
        saved.author_id != user.id and user.role >= Role.moderator.rank()
      })

  // That post's words are then gone, and no other's.
  claim if succeeds {
    db.posts.row((thread_id, number)) is some(left) and left.content is not :written(_)
  }

  claim every key: InThread {
    key == (thread_id, number) or db.posts.row(key) == (old db).posts.row(key)
  }

  // None of its reports is left open.
  claim if succeeds and (old db).posts.row((thread_id, number))?.content is some(:written(_)) {
    every key: RequestKey {
      if post_of(key) == (thread_id, number) { not state.is_open_report(db.requests.row(key)) }
    }
  }

  var post = access.post_to_take_down(db, user, thread_id, number, how)
  if post.content is not :written(_) { return }
  post.content = if how is :withdraw { :withdrawn } else { :removed }
  db.posts.put((thread_id, number), post)
  reports = db.open_reports(thread_id, number)
  requests.close(edit db.requests, reports, if how is :withdraw { :withdrawn } else { :removed })
  if how is :remove {
    moderation.record(edit db, tx, thread_id, :remove_post(number, post.author_id))
  }
}
