// What members ask of the moderators, and how that closes when events overtake it.
import server/backend { Tx, User }
import ./access
import ./state { Matter, Reason, Request, RequestKey, State, Status }

export mutation report(
  user: User,
  edit db: State,
  edit tx: Tx,
  thread_id: Text,
  number: Int,
  reason: Reason,
) {
  access.check_may_report(db, user, thread_id, number)
  send(edit db, tx, thread_id, number, :report(reason))
}

fn send(edit db: State, tx: Tx, thread_id: Str, number: Int, matter: Matter) {
  access.check_request_limit(db, tx.user_id, tx.now)
  request = Request { serial: db.requests.size() + 1, at: tx.now, matter }
  db.requests.insert((thread_id, number, tx.user_id), request)
}

pub fn close(edit db: State, keys: [RequestKey], status: Status) {
  for key in keys {
    _ = db.requests.update(key, request => { request.status = status })
  }
}
