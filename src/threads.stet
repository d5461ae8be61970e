// Starting threads, and listing them.
import server/backend { Tx, User }
import ./access
import ./state { State, Thread, Title }

pub data ListedThread { key id: Text, title: Text }

export query list(user: User, db: State) -> List<ListedThread> {
  access.threads(db, user).map(((id, thread)) => ListedThread { id, title: thread.title })
}

export mutation start(edit db: State, edit tx: Tx, title: Title) -> Text {
  id = tx.new_id()
  db.threads.insert(id, Thread { title, last_post_at: tx.now })
  id
}
