// What members ask of the moderators, and how that closes when events overtake it.
import fields
import server/backend { Tx, User }
import ../share/paging
import ./access
import ./state { Matter, Reason, Request, RequestKey, State, Status }

export mutation report(
  user: User,
  edit db: State,
  edit tx: Tx,
  thread_id: Text,
  number: Int,
  reason: Reason,
) {
  access.check_may_report(db, user, thread_id, number)
  send(edit db, tx, thread_id, number, :report(reason))
}

fn send(edit db: State, tx: Tx, thread_id: Str, number: Int, matter: Matter) {
  access.check_request_limit(db, tx.user_id, tx.now)
  request = Request { serial: db.requests.size() + 1, at: tx.now, matter }
  db.requests.insert((thread_id, number, tx.user_id), request)
}

// `position` counts only the sender's own requests, from the newest.
pub data OwnRequest {
  position: Int,
  at: Moment,
  thread_id: Text,
  title: Text,
  number: Int,
  status: Status,
}

// This lets the page put them in a table.
pub OwnRequest is fields.Fields

pub data OwnPage { number: Size, page_count: Size, requests: List<OwnRequest> }

export query mine(user: User, db: State, wanted: Int) -> OwnPage {
  keys = access.own_requests(db, user)
  paging.Span { number, page_count, from, to } = paging.span_of_requests(keys.size, wanted)
  requests = List.filled_by(to - from, i => shown(db, user, keys[from + i], from + i))
  OwnPage { number, page_count, requests }
}

fn shown(db: State, user: User, key: RequestKey, position: Int) -> OwnRequest {
  request = db.request(key)
  (thread_id, number, _) = key
  title = access.thread(db, user, thread_id).title
  OwnRequest { position, at: request.at, thread_id, title, number, status: request.status }
}

pub fn close(edit db: State, keys: [RequestKey], status: Status) {
  for key in keys {
    _ = db.requests.update(key, request => { request.status = status })
  }
}
