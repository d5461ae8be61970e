// What every change has to follow where requests are concerned. rules.stet runs these.
part of state

fn keep_request_rules(before: State, after: State, edit tx: Tx) {
  kept_sent_fairly = tx.keeps_rule(
    "a request begins open, from someone who may send it",
    requests_are_sent_fairly(before, after, tx),
  )
  proved require kept_sent_fairly

  kept_request_limit = tx.keeps_rule(
    "nobody makes over 20 requests in a day",
    requests_are_within_limit(before, after),
  )
  proved require kept_request_limit

  kept_closed_once = tx.keeps_rule(
    "a request closes just once, and is never rewritten",
    requests_close_once(before, after),
  )
  proved require kept_closed_once

  kept_states_true = tx.keeps_rule(
    "a request's state says what happened",
    request_states_are_true(before, after, tx),
  )
  proved require kept_states_true

  kept_reports_closed =
    tx.keeps_rule("taking a post down closes its reports", takedowns_close_reports(before, after))
  proved require kept_reports_closed

  kept_asks_current =
    tx.keeps_rule("an ask closes when its wait ends", open_asks_follow_waits(before, after, tx))
  proved require kept_asks_current
}

fn requests_are_sent_fairly(before: State, after: State, tx: Tx) -> Bool {
  after.requests.all_changes(before.requests, (key, old_request, new_request) => {
    (none, some(request)) = (old_request, new_request) else return true
    sender_id_of(key) == tx.user_id
      and request.at == tx.now
      and request.serial == before.requests.size() + 1
      and request.status is :open
      and may_send(after, key, request.matter, tx.now)
  })
}

// This is the rule's own version of what access.stet checks before a request is sent.
fn may_send(db: State, key: RequestKey, matter: Matter, now: Moment) -> Bool {
  (thread_id, number, sender_id) = key
  post = db.posts.get((thread_id, number)) else return false
  match matter {
    :ask(_, until) => wait_of(db, key, now)?.until == until
      and post.author_id == sender_id
      and not has_posted_since(db, thread_id, number, sender_id)
    :report(_) => post.author_id != sender_id and post.content is :written(_)
  }
}

// `requests.ask` finds the sender's latest post among the last ten, so this looks another way.
fn has_posted_since(db: State, thread_id: Str, number: Int, sender_id: Str) -> Bool {
  claim result == any later in number + 1..=db.posts.count_under(thread_id) {
    db.posts.row((thread_id, later))?.author_id == sender_id
  }

  for later in number + 1..=db.post_count(thread_id) {
    if db.posts.get((thread_id, later))?.author_id == sender_id { return true }
  }

  false
}

// Returns the wait of a request's sender, in its thread. The mutations use `access.wait_in`, so
// this mustn't, or a slip there would change the rules too.
fn wait_of(db: State, key: RequestKey, now: Moment) -> pace.Wait? {
  (thread_id, _, sender_id) = key
  thread = try db.threads.get(thread_id)
  if thread.exempt_ids.has(sender_id) { return none }
  pace.wait_for(db.last_ten(thread_id), sender_id, thread.share, now)
}

fn requests_are_within_limit(before: State, after: State) -> Bool {
  after.requests.all_changes(before.requests, ((_, _, sender_id), old_request, new_request) => {
    (none, some(request)) = (old_request, new_request) else return true
    after.requests.count_by(it => it.date, (sender_id, time.date(request.at))) <= max_requests_a_day
  })
}

// A row is never removed, so its key also stops the same request from being sent again.
fn requests_close_once(before: State, after: State) -> Bool {
  after.requests.all_changes(before.requests, (_, old_request, new_request) => {
    was = old_request else return true
    request = new_request else return false
    was.status is :open
      and (request.serial, request.at) == (was.serial, was.at)
      and match (was.matter, request.matter) {
        (:ask(old_note, _), :ask(note, _)) => note == old_note
        else => request.matter == was.matter
      }
  })
}

fn request_states_are_true(before: State, after: State, tx: Tx) -> Bool {
  after.requests.all_changes(before.requests, (key, old_request, new_request) => {
    (some(was), some(request)) = (old_request, new_request) else return true
    match was.matter {
      :ask(_, until) if tx.now >= until => request.status is :wait_ended
      :ask(_, _) => is_true_of_ask(request, before, after, key, tx)
      :report(_) => is_true_of_report(request.status, after, key, tx)
    }
  })
}

// This is for an ask whose day hadn't run out.
fn is_true_of_ask(ask: Request, before: State, after: State, key: RequestKey, tx: Tx) -> Bool {
  is_free = wait_of(after, key, tx.now) is none
  thread_id = thread_id_of(key)
  has_new_post = after.post_count(thread_id) > before.post_count(thread_id)
  has_new_settings =
    after.threads.get(thread_id) != before.threads.get(thread_id) and not has_new_post
  match ask.status {
    :open => follows_wait(ask, after, key, tx.now)
    :room_given => is_free and has_new_settings
    :wait_ended => is_free and has_new_post
    :declined => is_moderator(tx) and not has_new_settings and not has_new_post
    :kept | :removed | :withdrawn => false
  }
}

fn is_true_of_report(status: Status, after: State, key: RequestKey, tx: Tx) -> Bool {
  post = after.posts.get(post_of(key)) else return false
  match status {
    :kept => is_moderator(tx) and post.author_id != tx.user_id and post.content is :written(_)
    :removed => post.content is :removed
    :withdrawn => post.content is :withdrawn
    :open | :room_given | :declined | :wait_ended => false
  }
}

fn takedowns_close_reports(before: State, after: State) -> Bool {
  after.posts.all_changes(before.posts, ((thread_id, number), _, new_post) => {
    new_post?.content is some(:written(_)) or after.open_reports(thread_id, number).is_empty()
  })
}

// Only a thread's settings and a new post can end a wait before its time, or move that time.
fn open_asks_follow_waits(before: State, after: State, tx: Tx) -> Bool {
  after.threads.all_changes(before.threads, (id, _, _) => asks_follow_waits_in(after, id, tx.now))
    and after.posts.all_changes(before.posts, ((thread_id, _), old_post, _) => {
      old_post is not none or asks_follow_waits_in(after, thread_id, tx.now)
    })
}

fn asks_follow_waits_in(db: State, thread_id: Str, now: Moment) -> Bool {
  db.asks_saved_as_open(thread_id).all(key => {
    db.requests.get(key) is some(ask) and follows_wait(ask, db, key, now)
  })
}

fn follows_wait(ask: Request, db: State, key: RequestKey, now: Moment) -> Bool {
  ask.matter is :ask(_, until) and wait_of(db, key, now)?.until == until
}

// What `asks_follow_waits_in` checks, for a claim to use.
pub spec fn State.has_current_asks(self, thread_id: Text, now: Moment) -> Bool {
  every key: RequestKey {
    if thread_id_of(key) == thread_id
        and is_ask_saved_as_open(@requests.row(key))
        and @requests.row(key) is some(ask) {
      if follows_wait(ask, self, key, now) returns follows { follows }
    }
  }
}
