// How far a member has read in each thread, which only they can see.
import server/backend { Tx, User }
import ../share/paging
import ./access
import ./state { State }

export query last_read(user: User, db: State, thread_id: Text) -> Int {
  access.last_read(db, user, thread_id)
}

// A bookmark only moves forward, so rereading an old page doesn't make later ones unread.
export mutation mark(user: User, edit db: State, edit tx: Tx, thread_id: Text, number: Int) {
  run in background

  spec was = access.last_read(old db, user, thread_id)

  // If any post on an earlier page is unread, nothing is marked.
  claim every earlier in 1..number {
    if user.id == tx.user_id
        and was < earlier
        and paging.page_of(earlier) < paging.page_of(number) {
      access.last_read(db, user, thread_id) == was
    }
  }

  _ = access.post(db, user, thread_id, number)
  if number <= access.last_read(db, user, thread_id) { return }
  db.set_bookmark(tx, thread_id, number)
}
