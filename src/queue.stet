// The requests that are waiting for a moderator, and the answers that one can give.
import calls { Edit }
import server/backend { Now, Staff, Tx, User }
import ../share/pace { Share, Turn, Wait }
import ../share/paging
import ./access
import ./account
import ./moderation
import ./other_reports { Tallies, Tally, tallies_match_reports }
import ./posts
import ./requests
import ./room { Place }
import ./state { InThread, RequestKey, State, Title, post_of, sender_id_of, shown_title }

// `others` counts the reporter's reports of other posts, apart from the reader's own posts.
pub data ShownReport { key reporter_id: Text, reporter: Text, reason: Text, others: Tally }

// The oldest report is first.
pub data ReportedPost { author: Text, words: Text, reports: List<ShownReport> }

pub data ShownAsk {
  asker_id: Text,
  asker: Text,
  note: Text,
  wait: Wait,
  places: List<Place>,
  share: Share,
  freeing_shares: List<Share>,
  is_everyone_waiting: Bool,
}

pub type Details = ask(ShownAsk) | reports(ReportedPost)

pub data Item {
  key id: Text,
  thread_id: Text,
  title: Title,
  number: Int,
  at: Moment,
  details: Details,
}

pub data QueuePage { number: Size, page_count: Size, items: List<Item>, reader_id: Text }

// Each item is known by the key of its oldest request.
fn open_items(db: State, staff: Staff, now: Moment) -> List<RequestKey> {
  access.asks_in_queue(db, staff, now) + access.reports_in_queue(db, staff)
}

fn oldest_first(db: State, keys: [RequestKey]) -> List<RequestKey> {
  claim every key in result { keys.has(key) }

  keys.map(key => (db.request(key).serial, copy key)).sorted_by(it => it.0).map(it => it.1)
}

export query size(staff: Staff, db: State, now: Now) -> Int { open_items(db, staff, now).size }

export query page(staff: Staff, db: State, now: Now, wanted: Int) -> QueuePage {
  keys = oldest_first(db, open_items(db, staff, now))
  paging.Span { number, page_count, from, to } = paging.span_of_requests(keys.size, wanted)
  tallies = other_reports.tallies_for(db, staff, keys[from..to])
  items = keys[from..to].map(key => item(db, staff, now, tallies, key))
  QueuePage { number, page_count, items, reader_id: staff.id }
}

fn item(db: State, staff: Staff, now: Moment, tallies: Tallies, key: RequestKey) -> Item {
  proved require tallies_match_reports(tallies, db, staff)
  proved require if db.requests.row(key)?.matter is some(:report(_)) {
    db.posts.row(post_of(key))?.author_id != staff.id
  }

  (thread_id, number, sender_id) = key
  (user, request) = (User.of_staff(staff), db.request(key))
  (kind, details): (Str, Details) = match request.matter {
    :ask(note, _) => ("ask", :ask(shown_ask(db, user, now, thread_id, sender_id, note)))
    :report(_) => ("reports", :reports(reported_post(db, staff, tallies, thread_id, number)))
  }

  Item {
    id: "{kind}-{thread_id}-{number}",
    thread_id,
    title: shown_title(access.thread(db, user, thread_id).title),
    number,
    at: request.at,
    details,
  }
}

fn shown_ask(
  db: State,
  user: User,
  now: Moment,
  thread_id: Str,
  asker_id: Str,
  note: Str,
) -> ShownAsk {
  (thread, recent) = (access.thread(db, user, thread_id), db.last_ten(thread_id))
  ShownAsk {
    asker_id,
    asker: account.name_of(db, asker_id),
    note,
    wait: access.wait_in(thread, recent, asker_id, now)
      else panic("an ask closes when its wait ends"),
    places: room.places(db, user, thread_id),
    share: thread.share,
    freeing_shares: freeing_shares(recent, asker_id, now),
    is_everyone_waiting: room.is_everyone_waiting(thread, recent, now),
  }
}

fn freeing_shares(recent: [Turn], asker_id: Str, now: Moment) -> List<Share> {
  require recent.size <= pace.window
  claim every share: Share {
    result.has(share) == (pace.wait_for(recent, asker_id, share, now) is none)
  }

  var shares = List<Share>()
  for share in 1..=pace.window {
    if pace.wait_for(recent, asker_id, share, now) is none { shares.push(share) }
  }

  shares
}

fn reported_post(
  db: State,
  staff: Staff,
  tallies: Tallies,
  thread_id: Str,
  number: Int,
) -> ReportedPost {
  proved require tallies_match_reports(tallies, db, staff)
  proved require db.posts.row((thread_id, number))?.author_id != staff.id

  post = access.post(db, User.of_staff(staff), thread_id, number)
  :written(words) = post.content else panic("taking a post down closes its reports")
  reports = oldest_first(db, db.open_reports(thread_id, number)).map(key => {
    :report(reason) = db.request(key).matter else panic("that index has only reports")
    others = other_reports.tally_without(db, staff, tallies, key)
    reporter_id = sender_id_of(key)
    ShownReport { reporter_id, reporter: account.name_of(db, reporter_id), reason, others }
  })

  ReportedPost { author: account.name_of(db, post.author_id), words, reports }
}

// ## Answers to asks
// A new share or an exemption closes the ask just as it would if it were given under Moderate.

export mutation set_share(
  staff: Staff,
  edit db: State,
  edit tx: Tx,
  thread_id: Text,
  number: Int,
  asker_id: Text,
  change: Edit<Share>,
) -> Share {
  spec ask = (thread_id, number, asker_id)
  claim succeeds
    == (is_ask_open_at(old db, ask, tx.now)
      and (old db).threads.row(thread_id) is some(saved)
      and change.over(saved.share) returns chosen
      and pace.wait_for((old db).last_ten(thread_id), asker_id, chosen, tx.now) is none)

  claim if succeeds { db.threads.row(thread_id)?.share == result }

  claim if succeeds and (old db).threads.row(thread_id) is some(was) and result != was.share {
    result == change.over(was.share) and db.requests.row(ask)?.status is some(:room_given)
  }

  access.check_ask_is_open(db, staff, (thread_id, number, asker_id), tx.now)
  share = change.over(access.thread_to_moderate(db, staff, thread_id).share)
  if not freeing_shares(db.last_ten(thread_id), asker_id, tx.now).has(share) {
    fail calls.invalid("That share wouldn't free them.")
  }

  moderation.set_share(staff, edit db, edit tx, thread_id, change)
}

export mutation exempt(
  staff: Staff,
  edit db: State,
  edit tx: Tx,
  thread_id: Text,
  number: Int,
  asker_id: Text,
) {
  claim succeeds
    == (is_ask_open_at(old db, (thread_id, number, asker_id), tx.now)
      and (old db).threads.has(thread_id)
      and (old db).names.has(asker_id))
  claim if succeeds {
    db.threads.row(thread_id) is some(saved) and saved.exempt_ids.has(asker_id)
  }

  access.check_ask_is_open(db, staff, (thread_id, number, asker_id), tx.now)
  moderation.exempt(staff, edit db, edit tx, thread_id, asker_id)
}

export mutation decline(
  staff: Staff,
  edit db: State,
  edit tx: Tx,
  thread_id: Text,
  number: Int,
  asker_id: Text,
) {
  spec ask = (thread_id, number, asker_id)
  claim succeeds == is_ask_open_at(old db, ask, tx.now)
  claim if succeeds { db.requests.row(ask)?.status is some(:declined) }
  claim every other: RequestKey {
    other == ask or db.requests.row(other) == (old db).requests.row(other)
  }

  claim db.has_same_threads_as(old db)

  key: RequestKey = (thread_id, number, asker_id)
  access.check_ask_is_open(db, staff, key, tx.now)
  requests.close(edit db.requests, [key], :declined)
}

// This is false once its day has run out. `access.check_ask_is_open` goes by `status_at`, so this
// mustn't, or a slip there would change the claims too.
spec fn is_ask_open_at(db: State, ask: RequestKey, now: Moment) -> Bool {
  db.requests.row(ask) is some(request)
    and request.status is :open
    and request.matter is :ask(_, until)
    and now < until
}

// ## Answers to reports
// Each takes the ids of the reporters whom the moderator's screen showed.

export mutation keep(
  staff: Staff,
  edit db: State,
  edit tx: Tx,
  thread_id: Text,
  number: Int,
  reporter_ids: List<Text>,
) {
  claim succeeds == may_answer(old db, tx, thread_id, number, reporter_ids)

  // It closes the open reports that were shown, and no others.
  claim if succeeds {
    every key: RequestKey {
      if post_of(key) == (thread_id, number)
          and reporter_ids.has(sender_id_of(key))
          and state.is_open_report((old db).requests.row(key)) {
        db.requests.row(key)?.status is some(:kept)
      } else {
        db.requests.row(key) == (old db).requests.row(key)
      }
    }
  }

  claim db.has_same_threads_as(old db)

  reports = access.reports_to_answer(db, staff, tx, thread_id, number, reporter_ids)
  requests.close(edit db.requests, reports, :kept)
}

export mutation remove(
  staff: Staff,
  edit db: State,
  edit tx: Tx,
  thread_id: Text,
  number: Int,
  reporter_ids: List<Text>,
) {
  claim if succeeds { may_answer(old db, tx, thread_id, number, reporter_ids) }

  // That post's words are then gone, and no other's, and none of its reports is left open.
  claim every key: InThread {
    key == (thread_id, number) or db.posts.row(key) == (old db).posts.row(key)
  }

  claim if succeeds {
    db.posts.row((thread_id, number)) is some(left) and left.content is not :written(_)
  }

  claim every key: RequestKey {
    if succeeds and post_of(key) == (thread_id, number) {
      not state.is_open_report(db.requests.row(key))
    }
  }

  // The proof of the rules doesn't find this by itself.
  claim if succeeds and db.open_reports(thread_id, number) returns left { left.is_empty() }

  _ = access.reports_to_answer(db, staff, tx, thread_id, number, reporter_ids)
  posts.take_down(User.of_staff(staff), edit db, edit tx, thread_id, number, :remove)
}

spec fn may_answer(db: State, tx: Tx, thread_id: Text, number: Int, reporter_ids: [Text]) -> Bool {
  db.posts.row((thread_id, number)) is some(post)
    and post.author_id != tx.user_id
    and post.content is :written(_)
    and any id in reporter_ids {
      state.is_open_report(db.requests.row((thread_id, number, id)))
    }
}
