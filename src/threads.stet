// Starting threads, and listing them.
import server/backend { Tx, User }
import ./access
import ./posts
import ./state { Body, State, Thread, Title }

pub data ListedThread { key id: Text, title: Text }

export query list(user: User, db: State) -> List<ListedThread> {
  access.threads(db, user).map(((id, thread)) => ListedThread { id, title: thread.title })
}

// Returns the new thread's id.
export mutation start(edit db: State, edit tx: Tx, title: Title, body: Body) -> Text {
  id = tx.new_id()
  _ = posts.append(edit db, tx, id, Thread { title, last_post_at: tx.now }, body)
  id
}
