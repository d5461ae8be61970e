// The page of requests that are waiting for a moderator. queue_answers.stet has their answers.
part queue_answers

import calls { Edit }
import server/backend { Now, Staff, Tx, User }
import ../share/pace { Share, Turn, Wait }
import ../share/paging
import ./access
import ./account
import ./moderation
import ./other_reports { Tallies, Tally, tallies_match_reports }
import ./posts
import ./requests
import ./room { Place }
import ./state { InThread, RequestKey, State, Title, post_of, sender_id_of, shown_title }

// `others` counts the reporter's reports of other posts, apart from the reader's own posts.
pub data ShownReport { key reporter_id: Text, reporter: Text, reason: Text, others: Tally }

// The oldest report is first.
pub data ReportedPost { author: Text, words: Text, reports: List<ShownReport> }

pub data ShownAsk {
  asker_id: Text,
  asker: Text,
  note: Text,
  wait: Wait,
  places: List<Place>,
  share: Share,
  freeing_shares: List<Share>,
  is_everyone_waiting: Bool,
}

pub type Details = ask(ShownAsk) | reports(ReportedPost)

pub data Item {
  key id: Text,
  thread_id: Text,
  title: Title,
  number: Int,
  at: Moment,
  details: Details,
}

pub data QueuePage { number: Size, page_count: Size, items: List<Item>, reader_id: Text }

// Each item is known by the key of its oldest request.
fn open_items(db: State, staff: Staff, now: Moment) -> List<RequestKey> {
  access.asks_in_queue(db, staff, now) + access.reports_in_queue(db, staff)
}

fn oldest_first(db: State, keys: [RequestKey]) -> List<RequestKey> {
  claim every key in result { keys.has(key) }

  keys.map(key => (db.request(key).serial, copy key)).sorted_by(it => it.0).map(it => it.1)
}

export query size(staff: Staff, db: State, now: Now) -> Int { open_items(db, staff, now).size }

export query page(staff: Staff, db: State, now: Now, wanted: Int) -> QueuePage {
  keys = oldest_first(db, open_items(db, staff, now))
  paging.Span { number, page_count, from, to } = paging.span_of_requests(keys.size, wanted)
  tallies = other_reports.tallies_for(db, staff, keys[from..to])
  items = keys[from..to].map(key => item(db, staff, now, tallies, key))
  QueuePage { number, page_count, items, reader_id: staff.id }
}

fn item(db: State, staff: Staff, now: Moment, tallies: Tallies, key: RequestKey) -> Item {
  proved require tallies_match_reports(tallies, db, staff)
  proved require if db.requests.row(key)?.matter is some(:report(_)) {
    db.posts.row(post_of(key))?.author_id != staff.id
  }

  (thread_id, number, sender_id) = key
  (user, request) = (User.of_staff(staff), db.request(key))
  (kind, details): (Str, Details) = match request.matter {
    :ask(note, _) => ("ask", :ask(shown_ask(db, user, now, thread_id, sender_id, note)))
    :report(_) => ("reports", :reports(reported_post(db, staff, tallies, thread_id, number)))
  }

  Item {
    id: "{kind}-{thread_id}-{number}",
    thread_id,
    title: shown_title(access.thread(db, user, thread_id).title),
    number,
    at: request.at,
    details,
  }
}

fn shown_ask(
  db: State,
  user: User,
  now: Moment,
  thread_id: Str,
  asker_id: Str,
  note: Str,
) -> ShownAsk {
  (thread, recent) = (access.thread(db, user, thread_id), db.last_ten(thread_id))
  ShownAsk {
    asker_id,
    asker: account.name_of(db, asker_id),
    note,
    wait: access.wait_in(thread, recent, asker_id, now)
      else panic("an ask closes when its wait ends"),
    places: room.places(db, user, thread_id),
    share: thread.share,
    freeing_shares: freeing_shares(recent, asker_id, now),
    is_everyone_waiting: room.is_everyone_waiting(thread, recent, now),
  }
}

fn freeing_shares(recent: [Turn], asker_id: Str, now: Moment) -> List<Share> {
  require recent.size <= pace.window
  claim every share: Share {
    result.has(share) == (pace.wait_for(recent, asker_id, share, now) is none)
  }

  var shares = List<Share>()
  for share in 1..=pace.window {
    if pace.wait_for(recent, asker_id, share, now) is none { shares.push(share) }
  }

  shares
}

fn reported_post(
  db: State,
  staff: Staff,
  tallies: Tallies,
  thread_id: Str,
  number: Int,
) -> ReportedPost {
  proved require tallies_match_reports(tallies, db, staff)
  proved require db.posts.row((thread_id, number))?.author_id != staff.id

  post = access.post(db, User.of_staff(staff), thread_id, number)
  :written(words) = post.content else panic("taking a post down closes its reports")
  reports = oldest_first(db, db.open_reports(thread_id, number)).map(key => {
    :report(reason) = db.request(key).matter else panic("that index has only reports")
    others = other_reports.tally_without(db, staff, tallies, key)
    reporter_id = sender_id_of(key)
    ShownReport { reporter_id, reporter: account.name_of(db, reporter_id), reason, others }
  })

  ReportedPost { author: account.name_of(db, post.author_id), words, reports }
}
