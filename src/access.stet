// Who may see and do what. Queries and mutations get their rows from these functions, and don't
// test the user themselves. Every member may read every thread, so for that it's enough to have a
// User.
import calls
import server/backend { Staff, Tx, User }
import server/private_rows
import server/store
import ../share/pace { Turn, Wait }
import ./durations
import ./roles { Role }
import ./state {
  InThread, LogEntry, Post, RequestKey, State, Status, Thread, post_of, sender_id_of,
}

// The thread with the latest post is first.
pub fn threads(
  db: State,
  _user: User,
) -> store.Iter<Text, Thread, store.InMemory, store.ByIndex<Moment>> {
  from db
  claim not result.has_started

  db.threads.all_by(it => it.last_post_at).reversed()
}

pub fn thread(db: State, _user: User, id: Str) -> Thread { find_thread(db, id) }

// Only a moderator or an admin is given a Staff.
pub fn thread_to_moderate(db: State, _staff: Staff, id: Str) -> Thread { find_thread(db, id) }

fn find_thread(db: State, id: Str) -> Thread {
  db.threads.get(id) else fail calls.not_found("There's no such thread.")
}

pub fn log(db: State, _user: User, thread_id: Str) -> List<(InThread, LogEntry)> {
  db.log.all().under(thread_id).reversed().to_list()
}

pub fn post(db: State, _user: User, thread_id: Str, number: Int) -> Post {
  db.posts.get((thread_id, number)) else fail calls.not_found("There's no such post.")
}

// Returns the number of the last post that the user has read there, or 0.
pub fn last_read(db: State, user: User, thread_id: Str) -> Int {
  stored = db.bookmark(user, thread_id) else return 0
  own(user, stored)?.last_read else 0
}

// Returns none if the row is someone else's.
pub fn own<T>(user: User, stored: private_rows.Private<T>) -> read T? {
  from stored
  claim if result is not none { stored.owner == user.id }

  stored.read(private_rows.read_as(user.id))
}

pub type Takedown = withdraw | remove

// Returns how the user may take this post down, if they may. The page offers just that.
pub fn takedown_for(user: User, saved: Post) -> Takedown? {
  if saved.author_id == user.id { return :withdraw }
  if user.role >= Role.moderator.rank() { :remove } else { none }
}

pub fn post_to_take_down(
  db: State,
  user: User,
  thread_id: Str,
  number: Int,
  how: Takedown,
) -> Post {
  saved = post(db, user, thread_id, number)
  if takedown_for(user, saved) != how { fail calls.forbidden(takedown_refusal(how)) }
  saved
}

table takedown_refusal(how: Takedown) -> Str {
  :withdraw => "You can only withdraw your own posts."
  :remove   => "Only a moderator can remove a post, and only someone else's."
}

// Returns none if the member may post. The screens ask this too, so they show the wait that's
// enforced.
pub fn wait_in(saved: Thread, recent: [Turn], member_id: Str, now: Moment) -> Wait? {
  if saved.exempt_ids.has(member_id) { return none }
  pace.wait_for(recent, member_id, saved.share, now)
}

// Refuses someone who has to wait, and tells them what would free them.
pub fn check_turn(db: State, thread_id: Str, saved: Thread, member_id: Str, now: Moment) {
  // The rules would all hold if every reply were refused, so this says just when one isn't.
  claim succeeds
    == (saved.exempt_ids.has(member_id)
      or pace.wait_for(db.last_ten(thread_id), member_id, saved.share, now) is none)

  wait = wait_in(saved, db.last_ten(thread_id), member_id, now) else return
  posts = wait.posts_needed.with_noun("more post", "more posts")
  left = durations.in_words(wait.until - now)
  fail calls.invalid(
    "That wasn't posted, since your share of this thread is full. You can post after {posts} from others, or in {left}."
  )
}

pub fn check_daily_limit(db: State, member_id: Str, now: Moment) {
  claim fails == db.is_at_daily_limit(member_id, now)

  if not db.is_at_daily_limit(member_id, now) { return }
  left = durations.in_words(durations.until_midnight(now))
  fail calls.invalid(
    "That wasn't posted, since you've reached the limit of {state.max_posts_a_day.with_commas()} posts a day. It starts again in {left}."
  )
}

// ## Requests

// The newest is first.
pub fn own_requests(db: State, user: User) -> List<RequestKey> {
  claim every key in result { sender_id_of(key) == user.id }

  db.requests.all_by(it => it.sender).under(user.id).reversed().keys()
}

pub fn check_request_limit(db: State, member_id: Str, now: Moment) {
  if not db.is_out_of_requests(member_id, now) { return }
  left = durations.in_words(durations.until_midnight(now))
  fail calls.invalid(
    "That wasn't sent, since you've reached the limit of {state.max_requests_a_day} requests a day. It starts again in {left}."
  )
}

// Returns the number of the member's latest post among `recent`, which is that thread's last ten.
fn latest_post(db: State, thread_id: Str, recent: [Turn], member_id: Str) -> Int? {
  at = try recent.find_last_where(turn => turn.author_id == member_id)
  db.post_count(thread_id) - recent.size + 1 + at
}

// Returns what became of the ask that the user has made since their latest post there, if any.
pub fn own_ask(db: State, user: User, thread_id: Str, recent: [Turn], now: Moment) -> Status? {
  number = try latest_post(db, thread_id, recent, user.id)
  ask = try db.requests.get((thread_id, number, user.id))
  ask.status_at(now)
}

// Returns the number of the post that the user's ask would be about, and the wait that it's for.
pub fn wait_to_ask_about(db: State, user: User, thread_id: Str, now: Moment) -> (Int, Wait) {
  (saved, recent) = (thread(db, user, thread_id), db.last_ten(thread_id))
  wait = wait_in(saved, recent, user.id, now)
    else fail calls.invalid("You aren't waiting in this thread.")
  number = latest_post(db, thread_id, recent, user.id) else panic("whoever waits has a post there")
  if db.requests.has((thread_id, number, user.id)) {
    fail calls.invalid("You've already asked, and can't again until you've posted here again.")
  }

  (number, wait)
}

pub type Reporting = allowed | already_sent | own_post | taken_down

// Says whether the user may report this post. Nobody else's reports come into it.
pub fn reporting(db: State, user: User, thread_id: Str, number: Int, saved: Post) -> Reporting {
  if saved.author_id == user.id { return :own_post }
  if saved.content is not :written(_) { return :taken_down }
  if db.requests.has((thread_id, number, user.id)) { :already_sent } else { :allowed }
}

pub fn check_may_report(db: State, user: User, thread_id: Str, number: Int) {
  match reporting(db, user, thread_id, number, post(db, user, thread_id, number)) {
    :allowed => {}
    :already_sent => fail calls.invalid("You've already reported that post.")
    :own_post => fail calls.forbidden("You can't report your own post.")
    :taken_down => fail calls.invalid("That post has already been taken down.")
  }
}

pub fn asks_in_queue(db: State, _staff: Staff, now: Moment) -> List<RequestKey> {
  claim every key: RequestKey {
    result.has(key)
      == (db.requests.row(key) is some(it)
        and it.matter is :ask(_, _)
        and it.status_at(now) is :open)
  }

  db.requests.all_by(it => it.open_ask).after(now).keys()
}

// Returns the oldest open report on each post, apart from the moderator's own posts.
pub fn reports_in_queue(db: State, staff: Staff) -> List<RequestKey> {
  claim every key in result { db.posts.row(post_of(key))?.author_id != staff.id }

  var found = List<RequestKey>(), seen = Set<InThread>()
  for key in db.requests.all_by(it => it.open_report).keys() {
    place = post_of(key)
    if seen.has(place) { continue }
    seen.add(place)
    if db.posts.read(place, it => it.author_id == staff.id) == false { found.push(key) }
  }

  found
}

// Returns a member's reports, open or closed, apart from those on the moderator's own posts. Even a
// count of those would tell the moderator that they'd been reported.
pub fn reports_by(db: State, staff: Staff, member_id: Str) -> List<RequestKey> {
  claim every key: RequestKey {
    result.has(key)
      == (sender_id_of(key) == member_id
        and db.requests.row(key)?.matter is some(:report(_))
        and db.posts.row(post_of(key)) is some(reported)
        and reported.author_id != staff.id)
  }

  claim result.all_distinct(key => key)

  db.requests.all_with_key(it => it.reporter, member_id).keys().filter(key => {
    db.posts.read(post_of(key), it => it.author_id == staff.id) == false
  })
}

const already_closed = "That request is already closed."

// An ask is named by its post too, so that an answer from an old screen can't reach a newer one.
pub fn check_ask_is_open(db: State, _staff: Staff, key: RequestKey, now: Moment) {
  is_open = db.requests.get(key) is some(request)
    and request.matter is :ask(_, _)
    and request.status_at(now) is :open

  if not is_open { fail calls.invalid(already_closed) }
}

// Returns those of these members' reports on a post that are still open, and refuses if none is.
pub fn reports_to_answer(
  db: State,
  staff: Staff,
  tx: Tx,
  thread_id: Str,
  number: Int,
  reporter_ids: [Text],
) -> List<RequestKey> {
  saved = post(db, User.of_staff(staff), thread_id, number)

  // This comes first, so that its author is told the same whether or not it has been reported.
  if saved.author_id == tx.user_id {
    fail calls.forbidden("Only another moderator can answer reports on your posts.")
  }

  shown_ids = Set.of(reporter_ids)
  keys = db.open_reports(thread_id, number).filter(key => shown_ids.has(sender_id_of(key)))
  if keys.is_empty() or saved.content is not :written(_) { fail calls.invalid(already_closed) }
  keys
}
