// Who may see and do what. Queries and mutations get their rows from these functions, and don't
// test the user themselves.
import server/backend { User }
import ./state { State, Thread }

// Every member may read every thread, so being signed in is all that it takes.
pub fn threads(db: State, _user: User) -> List<(Text, Thread)> {
  db.threads.all_by(it => it.last_post_at).reversed().to_list()
}
