// What every change has to follow where requests are concerned. rules.stet runs these.
part of state

fn requests_are_sent_fairly(before: State, after: State, tx: Tx) -> Bool {
  after.requests.all_changes(before.requests, (key, old_request, new_request) => {
    (none, some(request)) = (old_request, new_request) else return true
    key.2 == tx.user_id
      and request.at == tx.now
      and request.serial == before.requests.size() + 1
      and request.status is :open
      and may_send(after, key, request.matter)
  })
}

fn may_send(db: State, key: RequestKey, matter: Matter) -> Bool {
  (thread_id, number, sender_id) = key
  post = db.posts.get((thread_id, number)) else return false
  match matter {
    :report(_) => post.author_id != sender_id and post.content is :written(_)
  }
}

fn requests_are_within_limit(before: State, after: State) -> Bool {
  after.requests.all_changes(before.requests, ((_, _, sender_id), old_request, new_request) => {
    (none, some(request)) = (old_request, new_request) else return true
    after.requests.count_by(it => it.date, (sender_id, time.date(request.at))) <= 20
  })
}

// A row is never removed, so its key also stops the same request from being sent again.
fn requests_close_once(before: State, after: State) -> Bool {
  after.requests.all_changes(before.requests, (_, old_request, new_request) => {
    was = old_request else return true
    request = new_request else return false
    was.status is :open and request == (Request { ..was, status: request.status })
  })
}

fn request_states_are_true(before: State, after: State, tx: Tx) -> Bool {
  after.requests.all_changes(before.requests, (key, old_request, new_request) => {
    (some(was), some(request)) = (old_request, new_request) else return true
    match was.matter {
      :report(_) => is_true_of_report(request.status, after, key, tx)
    }
  })
}

fn is_true_of_report(status: Status, after: State, key: RequestKey, tx: Tx) -> Bool {
  post = after.posts.get((key.0, key.1)) else return false
  match status {
    :kept => is_moderator(tx) and post.author_id != tx.user_id and post.content is :written(_)
    :removed => post.content is :removed
    :withdrawn => post.content is :withdrawn
    :open => false
  }
}

fn takedowns_close_reports(before: State, after: State) -> Bool {
  after.posts.all_changes(before.posts, ((thread_id, number), _, new_post) => {
    new_post?.content is some(:written(_)) or after.open_reports(thread_id, number).is_empty()
  })
}
