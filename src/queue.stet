// The requests that are waiting for a moderator, and the answers that one can give.
import server/backend { Staff, Tx, User }
import ../share/paging
import ./access
import ./account
import ./posts
import ./requests
import ./state { RequestKey, State }

pub data ShownReport { key reporter_id: Text, reporter: Text, reason: Text }

// The oldest report is first.
pub data ReportedPost { author: Text, words: Text, reports: List<ShownReport> }

pub type Details = reports(ReportedPost)

pub data Item {
  key id: Text,
  thread_id: Text,
  title: Text,
  number: Int,
  at: Moment,
  details: Details,
}

pub data QueuePage { number: Size, page_count: Size, items: List<Item> }

// Each item is known by the key of its oldest request.
fn open_items(db: State, staff: Staff) -> List<RequestKey> { access.reports_in_queue(db, staff) }

export query size(staff: Staff, db: State) -> Int { open_items(db, staff).size }

export query page(staff: Staff, db: State, wanted: Int) -> QueuePage {
  keys = open_items(db, staff)
  paging.Span { number, page_count, from, to } = paging.span_of_requests(keys.size, wanted)
  items = keys[from..to].map(key => item(db, User.of_staff(staff), key))
  QueuePage { number, page_count, items }
}

fn item(db: State, user: User, key: RequestKey) -> Item {
  (thread_id, number, _) = key
  Item {
    id: "reports-{thread_id}-{number}",
    thread_id,
    title: access.thread(db, user, thread_id).title,
    number,
    at: db.request(key).at,
    details: :reports(reported_post(db, user, thread_id, number)),
  }
}

fn reported_post(db: State, user: User, thread_id: Str, number: Int) -> ReportedPost {
  post = access.post(db, user, thread_id, number)
  :written(words) = post.content else panic("taking a post down closes its reports")
  keys = db.open_reports(thread_id, number).sorted_by(key => db.request(key).serial)
  reports = keys.map(key => {
    :report(reason) = db.request(key).matter else panic("that index has only reports")
    ShownReport { reporter_id: key.2, reporter: account.name_of(db, key.2), reason }
  })

  ReportedPost { author: account.name_of(db, post.author_id), words, reports }
}

// ## Answers to reports
// Each takes the ids of the reporters whom the moderator's screen showed.

export mutation keep(staff: Staff, edit db: State, thread_id: Text, number: Int, reporter_ids: List<Text>) {
  reports = access.reports_to_answer(db, staff, thread_id, number, reporter_ids)
  requests.close(edit db, reports, :kept)
}

export mutation remove(
  staff: Staff,
  edit db: State,
  edit tx: Tx,
  thread_id: Text,
  number: Int,
  reporter_ids: List<Text>,
) {
  _ = access.reports_to_answer(db, staff, thread_id, number, reporter_ids)
  posts.take_down(User.of_staff(staff), edit db, edit tx, thread_id, number, :remove)
}
