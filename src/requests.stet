// What members ask of the moderators, and how that closes when events overtake it.
import fields
import server/backend { Now, Tx, User }
import ../share/pace { Turn, Wait }
import ../share/paging
import ./access
import ./state {
  Matter, Note, Reason, Request, RequestKey, Requests, State, Status, Thread, Title, post_number_of,
  sender_id_of, shown_title, thread_id_of,
}

export mutation ask(user: User, edit db: State, edit tx: Tx, thread_id: Text, note: Note) {
  // The rules would all hold if every request were refused, so this says just when one isn't.
  spec was = old db
  claim if user.id == tx.user_id {
    succeeds
      == (was.threads.row(thread_id) is some(saved)
        and access.wait_in(saved, was.last_ten(thread_id), user.id, tx.now) is not none
        and not has_asked_since_posting(was, thread_id, user.id)
        and not was.is_out_of_requests(user.id, tx.now))
  }

  claim if succeeds {
    any number: Int {
      db.requests.differs_only_at(was.requests, (thread_id, number, tx.user_id))
        and db.requests.row((thread_id, number, tx.user_id))?.matter is some(:ask(sent, _))
        and sent == note
    }
  }

  // The proof of the rules doesn't find this by itself.
  claim every key: RequestKey {
    if succeeds and db.requests.row(key) != was.requests.row(key) {
      thread_id_of(key) == thread_id and is_latest_by(db, thread_id, post_number_of(key), user.id)
    }
  }

  claim db.has_same_threads_as(was)

  (number, wait) = access.wait_to_ask_about(db, user, thread_id, tx.now)
  send(edit db, tx, thread_id, number, :ask(note, wait.until))
}

// This and the next say what `access.wait_to_ask_about` should find, so they mustn't call that.
spec fn has_asked_since_posting(db: State, thread_id: Text, member_id: Text) -> Bool {
  any number in 1..=db.posts.count_under(thread_id) {
    db.requests.row((thread_id, number, member_id)) is not none
      and is_latest_by(db, thread_id, number, member_id)
  }
}

spec fn is_latest_by(db: State, thread_id: Text, number: Int, member_id: Text) -> Bool {
  db.posts.row((thread_id, number))?.author_id == member_id
    and every later in number + 1..=db.posts.count_under(thread_id) {
      db.posts.row((thread_id, later))?.author_id != member_id
    }
}

export mutation report(
  user: User,
  edit db: State,
  edit tx: Tx,
  thread_id: Text,
  number: Int,
  reason: Reason,
) {
  spec was = old db
  claim if user.id == tx.user_id {
    succeeds
      == (was.posts.row((thread_id, number)) is some(post)
        and post.author_id != user.id
        and post.content is :written(_)
        and not was.requests.has((thread_id, number, user.id))
        and not was.is_out_of_requests(user.id, tx.now))
  }

  claim if succeeds {
    db.requests.differs_only_at(was.requests, (thread_id, number, tx.user_id))
      and db.requests.row((thread_id, number, tx.user_id))?.matter == :report(reason)
  }

  claim db.has_same_threads_as(was)

  access.check_may_report(db, user, thread_id, number)
  send(edit db, tx, thread_id, number, :report(reason))
}

fn send(edit db: State, tx: Tx, thread_id: Str, number: Int, matter: Matter) {
  access.check_request_limit(db, tx.user_id, tx.now)
  request = Request { serial: db.requests.size() + 1, at: tx.now, matter }
  db.requests.insert((thread_id, number, tx.user_id), request)
}

// `position` counts only the sender's own requests, from the newest.
pub data OwnRequest {
  position: Int,
  is_ask: Bool,
  at: Moment,
  thread_id: Text,
  title: Title,
  number: Int,
  status: Status,
}

// This lets the page put them in a table.
pub OwnRequest is fields.Fields

pub data OwnPage { number: Size, page_count: Size, requests: List<OwnRequest> }

export query mine(user: User, db: State, now: Now, wanted: Int) -> OwnPage {
  keys = access.own_requests(db, user)
  paging.Span { number, page_count, from, to } = paging.span_of_requests(keys.size, wanted)
  requests = List.filled_by(to - from, i => shown(db, user, now, keys[from + i], from + i))
  OwnPage { number, page_count, requests }
}

fn shown(db: State, user: User, now: Moment, key: RequestKey, position: Int) -> OwnRequest {
  request = db.request(key)
  (thread_id, number, _) = key
  title = shown_title(access.thread(db, user, thread_id).title)
  is_ask = request.matter is :ask(_, _)
  OwnRequest {
    position,
    is_ask,
    at: request.at,
    thread_id,
    title,
    number,
    status: request.status_at(now),
  }
}

// ## Closing

pub fn close(edit table: Requests, keys: [RequestKey], status: Status) {
  claim table.has_same_origin(old table)
  claim every key: RequestKey {
    table.row(key)
      == if keys.has(key) and (old table).row(key) is some(was) {
        some(Request { ..was, status })
      } else {
        (old table).row(key)
      }
  }

  for key in keys {
    _ = table.update(key, request => { request.status = status })
  }
}

// Call this after each new post or decision in a thread. If that has ended an asker's wait, their
// ask closes as `if_freed`.
pub fn review_asks(edit db: State, thread_id: Str, thread: Thread, now: Moment, if_freed: Status) {
  keys = db.asks_saved_as_open(thread_id)
  if keys.is_empty() { return }
  recent = db.last_ten(thread_id)
  review_each(edit db.requests, keys, thread, recent, now, if_freed)
}

fn review_each(
  edit table: Requests,
  keys: [RequestKey],
  thread: Thread,
  recent: [Turn],
  now: Moment,
  if_freed: Status,
) {
  require recent.size <= pace.window
  claim has_reviewed(table, old table, keys, thread, recent, now, if_freed)

  for done, key in keys {
    invariant has_reviewed(table, old table, keys[..done], thread, recent, now, if_freed)

    was = table.get(key) else continue
    request = reviewed(was, access.wait_in(thread, recent, sender_id_of(key), now), now, if_freed)
    if request != was { table.put(key, request) }
  }
}

spec fn has_reviewed(
  table: Requests,
  was: Requests,
  keys: [RequestKey],
  thread: Thread,
  recent: [Turn],
  now: Moment,
  if_freed: Status,
) -> Bool {
  table.has_same_origin(was) and every key: RequestKey {
    table.row(key)
      == if keys.has(key) and was.row(key) is some(saved) {
        some(reviewed(saved, access.wait_in(thread, recent, sender_id_of(key), now), now, if_freed))
      } else {
        was.row(key)
      }
  }
}

fn reviewed(request: Request, wait: Wait?, now: Moment, if_freed: Status) -> Request {
  (:open, :ask(note, until)) = (request.status, request.matter) else return request

  // The day came first, so this change didn't free them, and any wait that they have is a new one.
  if now >= until { return Request { ..request, status: :wait_ended } }
  left = wait else return Request { ..request, status: if_freed }

  // If the clock has been set back, a post can push out the one that the day was counted from.
  Request { ..request, matter: :ask(note, left.until) }
}
