// Starting threads, and listing them.
import server/backend { Tx, User }
import ./access
import ./account
import ./posts
import ./state { Body, State, Thread, Title }

pub data ListedThread { key id: Text, title: Text }

export query list(user: User, db: State) -> List<ListedThread> {
  access.threads(db, user).map(((id, thread)) => ListedThread { id, title: thread.title })
}

pub data Heading { title: Title, starter: Text, started_at: Moment, post_count: Int }

export query heading(user: User, db: State, id: Text) -> Heading {
  title = access.thread(db, user, id).title
  opening = access.post(db, user, id, 1)
  starter = account.name_of(db, opening.author_id)
  Heading { title, starter, started_at: opening.at, post_count: db.post_count(id) }
}

// Returns the new thread's id.
export mutation start(edit db: State, edit tx: Tx, title: Title, body: Body) -> Text {
  id = tx.new_id()
  thread = Thread { title, last_post_at: tx.now }
  db.threads.insert(id, thread)
  _ = posts.append(edit db, tx, id, thread, posts.Reply { body })
  id
}
