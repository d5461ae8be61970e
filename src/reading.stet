// How far a member has read in each thread, which only they can see.
import server/backend { Tx, User }
import ../share/paging
import ./access
import ./state { State }

export query last_read(user: User, db: State, thread_id: Text) -> Int {
  access.last_read(db, user, thread_id)
}

// The screen calls this with the last post of the page that's open.
export mutation mark(user: User, edit db: State, edit tx: Tx, thread_id: Text, number: Int) {
  run in background

  spec was = access.last_read(old db, user, thread_id)
  claim succeeds == db.posts.has((thread_id, number))

  // If any post on an earlier page is unread, nothing is marked.
  claim every earlier in 1..number {
    if user.id == tx.user_id
        and was < earlier
        and paging.page_of(earlier) < paging.page_of(number) {
      access.last_read(db, user, thread_id) == was
    }
  }

  // Otherwise the page is read as far as that post, and no further.
  claim if user.id == tx.user_id and succeeds and was >= (paging.page_of(number) - 1) * 25 {
    access.last_read(db, user, thread_id) == max(was, number)
  }

  _ = access.post(db, user, thread_id, number)
  skipped = paging.unread_before(paging.page_of(number), access.last_read(db, user, thread_id))
  if skipped == 0 { move_bookmark(edit db, tx, user, thread_id, number) }
}

// This takes the thread's last post as the screen had it, so one that has come since stays unread.
export mutation mark_all(user: User, edit db: State, edit tx: Tx, thread_id: Text, number: Int) {
  spec was = access.last_read(old db, user, thread_id)
  claim succeeds == db.posts.has((thread_id, number))
  claim if user.id == tx.user_id and succeeds {
    access.last_read(db, user, thread_id) == max(was, number)
  }

  _ = access.post(db, user, thread_id, number)
  move_bookmark(edit db, tx, user, thread_id, number)
}

// A bookmark only moves forward, so rereading an old page doesn't make later ones unread.
fn move_bookmark(edit db: State, tx: Tx, user: User, thread_id: Str, number: Int) {
  if number > access.last_read(db, user, thread_id) { db.set_bookmark(tx, thread_id, number) }
}
