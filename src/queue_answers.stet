// The five answers that a moderator can give in the queue. This is a part and not a module, since a
// call's address has its module's name, and these are /_calls/queue/….
part of queue

// ## Answers to asks
// A new share or an exemption closes the ask just as it would if it were given under Moderate.

export mutation set_share(
  staff: Staff,
  edit db: State,
  edit tx: Tx,
  thread_id: Text,
  number: Int,
  asker_id: Text,
  change: Edit<Share>,
) -> Share {
  spec ask = (thread_id, number, asker_id)
  claim succeeds
    == (is_ask_open_at(old db, ask, tx.now)
      and (old db).threads.row(thread_id) is some(saved)
      and change.over(saved.share) returns chosen
      and pace.wait_for((old db).last_ten(thread_id), asker_id, chosen, tx.now) is none)

  claim if succeeds { db.threads.row(thread_id)?.share == result }

  claim if succeeds and (old db).threads.row(thread_id) is some(was) and result != was.share {
    result == change.over(was.share) and db.requests.row(ask)?.status is some(:room_given)
  }

  access.check_ask_is_open(db, staff, (thread_id, number, asker_id), tx.now)
  share = change.over(access.thread_to_moderate(db, staff, thread_id).share)
  if not freeing_shares(db.last_ten(thread_id), asker_id, tx.now).has(share) {
    fail calls.invalid("That share wouldn't free them.")
  }

  moderation.set_share(staff, edit db, edit tx, thread_id, change)
}

export mutation exempt(
  staff: Staff,
  edit db: State,
  edit tx: Tx,
  thread_id: Text,
  number: Int,
  asker_id: Text,
) {
  claim succeeds
    == (is_ask_open_at(old db, (thread_id, number, asker_id), tx.now)
      and (old db).threads.has(thread_id)
      and (old db).names.has(asker_id))
  claim if succeeds {
    db.threads.row(thread_id) is some(saved) and saved.exempt_ids.has(asker_id)
  }

  access.check_ask_is_open(db, staff, (thread_id, number, asker_id), tx.now)
  moderation.exempt(staff, edit db, edit tx, thread_id, asker_id)
}

export mutation decline(
  staff: Staff,
  edit db: State,
  edit tx: Tx,
  thread_id: Text,
  number: Int,
  asker_id: Text,
) {
  spec ask = (thread_id, number, asker_id)
  claim succeeds == is_ask_open_at(old db, ask, tx.now)
  claim if succeeds { db.requests.row(ask)?.status is some(:declined) }
  claim every other: RequestKey {
    other == ask or db.requests.row(other) == (old db).requests.row(other)
  }

  claim db.has_same_threads_as(old db)

  key: RequestKey = (thread_id, number, asker_id)
  access.check_ask_is_open(db, staff, key, tx.now)
  requests.close(edit db.requests, [key], :declined)
}

// This is false once its day has run out. `access.check_ask_is_open` goes by `status_at`, so this
// mustn't, or a slip there would change the claims too.
spec fn is_ask_open_at(db: State, ask: RequestKey, now: Moment) -> Bool {
  db.requests.row(ask) is some(request)
    and request.status is :open
    and request.matter is :ask(_, until)
    and now < until
}

// ## Answers to reports
// Each takes the ids of the reporters whom the moderator's screen showed.

export mutation keep(
  staff: Staff,
  edit db: State,
  edit tx: Tx,
  thread_id: Text,
  number: Int,
  reporter_ids: List<Text>,
) {
  claim succeeds == may_answer(old db, tx, thread_id, number, reporter_ids)

  // It closes the open reports that were shown, and no others.
  claim if succeeds {
    every key: RequestKey {
      if post_of(key) == (thread_id, number)
          and reporter_ids.has(sender_id_of(key))
          and state.is_open_report((old db).requests.row(key)) {
        db.requests.row(key)?.status is some(:kept)
      } else {
        db.requests.row(key) == (old db).requests.row(key)
      }
    }
  }

  claim db.has_same_threads_as(old db)

  reports = access.reports_to_answer(db, staff, tx, thread_id, number, reporter_ids)
  requests.close(edit db.requests, reports, :kept)
}

export mutation remove(
  staff: Staff,
  edit db: State,
  edit tx: Tx,
  thread_id: Text,
  number: Int,
  reporter_ids: List<Text>,
) {
  claim if succeeds { may_answer(old db, tx, thread_id, number, reporter_ids) }

  // That post's words are then gone, and no other's, and none of its reports is left open.
  claim every key: InThread {
    key == (thread_id, number) or db.posts.row(key) == (old db).posts.row(key)
  }

  claim if succeeds {
    db.posts.row((thread_id, number)) is some(left) and left.content is not :written(_)
  }

  claim every key: RequestKey {
    if succeeds and post_of(key) == (thread_id, number) {
      not state.is_open_report(db.requests.row(key))
    }
  }

  // The proof of the rules doesn't find this by itself.
  claim if succeeds and db.open_reports(thread_id, number) returns left { left.is_empty() }

  _ = access.reports_to_answer(db, staff, tx, thread_id, number, reporter_ids)
  posts.take_down(User.of_staff(staff), edit db, edit tx, thread_id, number, :remove)
}

// This says when `access.reports_to_answer` should succeed, so it mustn't call that.
spec fn may_answer(db: State, tx: Tx, thread_id: Text, number: Int, reporter_ids: [Text]) -> Bool {
  db.posts.row((thread_id, number)) is some(post)
    and post.author_id != tx.user_id
    and post.content is :written(_)
    and any id in reporter_ids {
      state.is_open_report(db.requests.row((thread_id, number, id)))
    }
}
