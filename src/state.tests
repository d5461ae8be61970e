// These tests break each rule and invariant on purpose. The mutations never do, so nothing else
// would notice if one were weakened or removed. Each test names the rule that has to refuse, or it
// could pass just because its edit broke another too.
import server/scenarios

const start = Moment.epoch()

fn post_by(author_id: Str, at: Moment = start, content: Content = :written("Hello")) -> Post {
  Post { author_id, at, content }
}

// Ann has filled her share of the thread "t". So has Eve, who is exempt.
pub fn sample_state() -> State {
  var sample = State {}
  sample.threads.insert("t", Thread {
    title: "Bikes",
    share: 1,
    exempt_ids: ["eve"],
    last_post_at: start,
  })

  sample.posts.insert(("t", 1), post_by("ann"))
  sample.posts.insert(("t", 2), post_by("eve", content: :withdrawn))
  record(edit sample, "mo", :exempt("eve"), number: 1)
  sample
}

// Returns the name of the first rule that stops `user_id` from making this edit, if any does.
fn broken_by(
  user_id: Str,
  role: Role = :member,
  now: Moment = start,
  before: State = sample_state(),
  make_edit: fn(edit State),
) -> Text? {
  var after = copy before, tx = saved_state.fake_tx(user_id, now, role.rank())
  make_edit(edit after)
  saved_state.run_rules(before, after, edit tx)
  tx.broken_rule.map(rule => "{rule}")
}

// ## Names

const own_name = "a member gives their own name once, and nobody else's"
const fixed_name = "a name is fixed once its owner has joined"

test "only moderators can set someone else's name" {
  expect broken_by("ann", db => db.names.put("ann", "Ann")) is none
  expect broken_by("bo", db => db.names.put("ann", "Ann")) == own_name
  expect broken_by("bo", role: :moderator, db => db.names.put("ann", "Ann")) is none
}

test "nobody changes their own name" {
  var before = sample_state()
  before.names.insert("ann", "Ann")
  expect broken_by("ann", before: before, db => db.names.put("ann", "Admin")) == own_name
  expect broken_by("ann", before: before, db => db.names.remove("ann")) == own_name
  expect broken_by("ann", role: :admin, before: before, db => db.names.put("ann", "Admin"))
    == fixed_name
}

const free_name = "nobody is given a name that another account has"

test "nobody is given a name that another account has" {
  var before = sample_state()
  before.names.insert("ann", "Ann")
  (user_id, role) = each(("bo", Role.member), ("bo", Role.admin), ("mo", Role.admin))
  expect broken_by(user_id, role: role, before: before, db => db.names.put("bo", "Bo")) is none
  expect broken_by(user_id, role: role, before: before, db => db.names.put("bo", "ANN"))
    == free_name
  expect broken_by("mo", role: :admin, db => {
    for id in ["bo", "cy"] { db.names.put(id, "Bo") }
  }) == free_name
}

test "only an admin who is being added is called Admin" {
  var before = sample_state()
  if each(true, false) { before.names.insert("first", "Admin") }
  (id, role) =
    each(("bo", Role.member), ("bo", Role.moderator), ("bo", Role.admin), ("cy", Role.admin))
  name: UserName = each("Admin", "admin")
  broken = broken_by("bo", role: role, before: before, db => db.names.put(id, name))
  is_added = id == "bo" and role is :admin and name == "Admin"
  expect if is_added { broken is none } else { broken == free_name }
}

fn chosen_password() -> members.PasswordHash {
  with saved_state.Store = database.open(store_options) {
    members.hash_password("a-password", database)
  }
}

test "a moderator can change or remove a name only until its owner has joined" with scenarios {
  (has_joined, is_removed) = (each(true, false), each(true, false))
  var tx = saved_state.fake_tx("mo", start, Role.admin.rank())
  password = if has_joined { chosen_password() } else { members.no_password() }
  id = members.add_account(edit tx, "ann@example.com", password, database).id

  var before = State {}
  before.names.insert(id, "Ann")
  var after = copy before
  if is_removed { after.names.remove(id) } else { after.names.put(id, "Anne") }
  saved_state.run_rules(before, after, edit tx)
  expect (tx.broken_rule is not none) == has_joined
}

// ## Posts

// Returns the rule that stops `user_id` from saving this as the sample's post with that number.
fn broken_by_post(user_id: Str, number: Int, post: Post, role: Role = :member) -> Text? {
  broken_by(user_id, role: role, db => db.posts.put(("t", number), post))
}

test "a post goes at the end, with its true author and time" {
  rule = "a post goes at the end, with its true author and time"
  expect broken_by_post("bo", 3, post_by("bo")) is none
  expect broken_by_post("bo", each(0, 4), post_by("bo")) == rule
  expect broken_by_post("bo", 3, post_by("cy")) == rule
  expect broken_by_post("bo", 3, post_by("bo", each(start - 24h, start + 1ms))) == rule
  expect broken_by("bo", db => {
    for number in 3..=4 { db.posts.put(("t", number), post_by("bo")) }
  }) == rule
}

test "nobody posts while they have to wait" {
  rule = "nobody posts while they have to wait"
  expect broken_by_post("ann", 3, post_by("ann"), each(Role.member, Role.admin)) == rule
  expect broken_by_post("eve", 3, post_by("eve")) is none
  expect broken_by("bo", db => db.posts.put(("nowhere", 1), post_by("bo"))) == rule

  tomorrow = start + 24h
  expect broken_by("ann", now: tomorrow - 1ms, db => add_post(edit db, "ann", tomorrow - 1ms))
    == rule
  expect broken_by("ann", now: tomorrow, db => add_post(edit db, "ann", tomorrow)) is none
}

test "nobody saves over 1,000 posts in a day" {
  (earlier, now) = (each(999, 1_000), start + each(24h - 1ms, 24h))
  var before = sample_state()
  for number in 3..=earlier + 1 { before.posts.insert(("t", number), post_by("eve")) }

  broken = broken_by("eve", now: now, before: before, db => add_post(edit db, "eve", now))
  expect if earlier == 1_000 and now < start + 24h {
    broken == "nobody saves over 1,000 posts in a day"
  } else {
    broken is none
  }
}

fn add_post(edit db: State, author_id: Str, at: Moment) {
  db.posts.put(("t", db.post_count("t") + 1), post_by(author_id, at))
  set_time(edit db, at)
}

fn set_time(edit db: State, at: Moment) {
  _ = db.threads.update("t", thread => { thread.last_post_at = at })
}

test "a post keeps its place, its author and its time" {
  rule = "a post keeps its place, its author and its time"
  expect broken_by("ann", role: :admin, db => db.posts.remove(("t", 1))) == rule
  expect broken_by_post("ann", 1, post_by("", content: :withdrawn)) == rule
  expect broken_by_post("ann", 1, post_by("ann", start - 24h, :withdrawn)) == rule
}

const only_taken_down =
  "a post is only withdrawn by its author or removed by a moderator, and never rewritten"

test "a post is only withdrawn by its author or removed by a moderator, and never rewritten" {
  (withdrawn, removed) = (post_by("ann", content: :withdrawn), post_by("ann", content: :removed))
  expect broken_by_post("ann", 1, withdrawn) is none
  expect broken_by_post("bo", 1, withdrawn, :admin) == only_taken_down
  expect broken_by("bo", role: :moderator, db => {
    db.posts.put(("t", 1), removed)
    record(edit db, "bo", :remove_post(1, "ann"))
  }) is none

  expect broken_by_post(each("ann", "bo"), 1, removed) == only_taken_down

  rewritten = post_by("ann", content: :written("Goodbye"))
  expect broken_by_post("ann", 1, rewritten, :admin) == only_taken_down
  expect broken_by_post("eve", 2, post_by("eve")) == only_taken_down
}

test "taking a post down doesn't change which post it answers" {
  post = Post { ..post_by("ann", content: each(:withdrawn, :removed)), answers: 2 }
  expect broken_by_post("ann", 1, post, :moderator) == only_taken_down
}

test "a post that's been taken down stays just as it is" {
  (withdrawn, removed) = (post_by("ann", content: :withdrawn), post_by("ann", content: :removed))
  (first, second) = each((withdrawn, removed), (removed, withdrawn))
  var before = sample_state()
  before.posts.put(("t", 1), first)
  expect broken_by("ann", role: :admin, before: before, db => db.posts.put(("t", 1), second))
    == only_taken_down
}

test "a post doesn't begin as withdrawn or removed" {
  post = post_by("bo", content: each(:withdrawn, :removed))
  expect broken_by_post("bo", 3, post) == only_taken_down
}

// ## Threads and their logs

const is_logged = "each change to a thread's settings is in its log"
const log_grows = "only a moderator adds to the log, at its end, and nobody alters it"
const log_is_right = "a log entry says just what happened to its thread"

fn apply(edit db: State, decision: Decision) {
  db.threads.put("t", (db.threads.get("t") else never).after(decision))
}

fn record(edit db: State, moderator_id: Str, decision: Decision, number: Int = 2) {
  db.log.put(("t", number), LogEntry { moderator_id, at: start, decision })
}

test "only a moderator changes a thread, and the log says what they did" {
  decision: Decision =
    each(:set_share(9), :exempt("ann"), :end_exemption("eve"), :rename("Cars"), :set_unlisted(true))
  (role, is_truthful) = (each(Role.member, Role.moderator), each(true, false))
  broken = broken_by("mo", role: role, db => {
    apply(edit db, decision)
    record(edit db, "mo", if is_truthful { decision } else { :set_share(2) })
  })

  expected: Text? = if role is :member {
    log_grows
  } else if is_truthful {
    none
  } else {
    log_is_right
  }

  expect broken == expected
  expect broken_by("mo", role: role, db => apply(edit db, decision)) == is_logged
}

fn add_thread(edit db: State, thread: Thread) {
  db.threads.put("new", thread)
  db.posts.put(("new", 1), post_by("bo"))
}

test "a thread begins with the usual settings, and is never removed" {
  usual = Thread { title: "Bees", last_post_at: start }
  unusual = usual.after(each(:set_share(9), :exempt("bo"), :set_unlisted(true)))
  expect broken_by("bo", db => add_thread(edit db, usual)) is none
  expect broken_by("bo", db => add_thread(edit db, unusual)) == is_logged
  expect broken_by("mo", role: :admin, db => db.threads.remove("t")) == is_logged
}

test "only a moderator adds to the log, and nobody alters it" {
  expect broken_by("bo", db => record(edit db, "bo", :set_share(1))) == log_grows
  expect broken_by("mo", role: :admin, db => record(edit db, "bo", :set_share(1))) == log_grows
  expect broken_by("mo", role: :admin, db => record(edit db, "mo", :set_share(1), number: 1))
    == log_grows
  expect broken_by("mo", role: :admin, db => db.log.remove(("t", 1))) == log_grows
}

test "a log entry goes at the end, with its true moderator and time" {
  (number, moderator_id, at) = (each(0..=3), each("mo", "bo"), start + each(0s, 1s))
  broken = broken_by("mo", role: :moderator, db => {
    apply(edit db, :set_share(9))
    record(edit db, "mo", :set_share(9))
    db.log.put(("t", number), LogEntry { moderator_id, at, decision: :set_share(9) })
  })

  is_right = number == 2 and moderator_id == "mo" and at == start
  expect if is_right { broken is none } else { broken == log_grows }
}

test "the log has nothing that didn't happen" {
  already_so: List<Decision> = [
    :set_share(1), :exempt("eve"), :end_exemption("ann"), :rename("Bikes"), :set_unlisted(false),
  ]
  not_done: List<Decision> = [
    :set_share(9), :exempt("ann"), :end_exemption("eve"), :rename("Cars"), :set_unlisted(true),
  ]
  for decision in already_so + not_done {
    entry = LogEntry { moderator_id: "mo", at: start, decision }
    expect broken_by("mo", role: :admin, db => db.log.put(("t", 2), entry)) == log_is_right
    expect broken_by("mo", role: :admin, db => db.log.put(("nowhere", 1), entry)) == log_is_right
  }
}

test "a log entry says all that happened to its thread" {
  was = sample_state().threads.get("t") else never
  effects: List<(Decision, Thread)> = [
    (:set_share(9), Thread { ..was, share: 9 }),
    (:rename("Cars"), Thread { ..was, title: "Cars" }),
    (:exempt("ann"), Thread { ..was, exempt_ids: ["eve", "ann"] }),
    (:end_exemption("eve"), Thread { ..was, exempt_ids: [] }),
    (:set_unlisted(true), Thread { ..was, is_unlisted: true }),
  ]

  exempt_ids: List<Text> = each([], ["eve"], ["ann"], ["eve", "ann"], ["eve", "ann", "mo"])
  thread = Thread {
    ..was,
    share: each(1, 9),
    title: each("Bikes", "Cars"),
    exempt_ids,
    is_unlisted: each(false, true),
  }

  for (decision, effect) in effects {
    broken = broken_by("mo", role: :moderator, db => {
      db.threads.put("t", thread)
      record(edit db, "mo", decision)
    })

    expect if thread == effect { broken is none } else { broken == log_is_right }
  }
}

const removal_is_logged = "each removal of a post is in its thread's log"

fn broken_by_removal(entries: [Decision]) -> Text? {
  broken_by("mo", role: :moderator, db => {
    db.posts.put(("t", 1), post_by("ann", content: :removed))
    for i, decision in entries { record(edit db, "mo", decision, number: 2 + i) }
  })
}

test "a removal is in the log just once, with the post's own number and author" {
  right: Decision = :remove_post(1, "ann")
  wrong: Decision = each(:remove_post(2, "ann"), :remove_post(1, "eve"), :set_share(9))
  expect broken_by_removal([right]) is none
  expect broken_by_removal([]) == removal_is_logged
  expect broken_by_removal([wrong]) == removal_is_logged
  expect broken_by_removal([right, right]) == log_grows
}

test "the log doesn't say that a post was removed if it's still there, or was already down" {
  var before = sample_state()
  before.posts.put(("t", 1), post_by("ann", content: each(:written("Hi"), :withdrawn, :removed)))
  decision: Decision = :remove_post(each(1, 3), "ann")
  expect broken_by("mo", role: :admin, before: before, db => record(edit db, "mo", decision))
    == log_is_right
}

test "a removal's entry doesn't cover a change to the thread's settings" {
  expect broken_by("mo", role: :moderator, db => {
    db.posts.put(("t", 1), post_by("ann", content: :removed))
    apply(edit db, :set_share(9))
    record(edit db, "mo", :remove_post(1, "ann"))
  }) == log_is_right
}

test "a name that's in a log never changes" {
  id = each("mo", "eve", "bo", "cy")
  var before = sample_state()
  record(edit before, "mo", :remove_post(3, "bo"))
  before.names.insert(id, "Name")
  broken = broken_by("ann", role: :admin, before: before, db => db.names.remove(id))
  expect if id == "cy" { broken is none } else { broken == "a name that's in a log never changes" }
}

// ## Bookmarks

test "nobody moves another's bookmark" {
  rule = "nobody moves another's bookmark"
  bookmark = Private("ann", Bookmark { last_read: 1 })
  expect broken_by("ann", db => db.bookmarks.put(("ann", "t"), bookmark)) is none
  expect broken_by("mo", role: :admin, db => db.bookmarks.put(("ann", "t"), bookmark)) == rule
}

// ## Requests

const fairly_sent = "a request begins open, from someone who may send it"
const closes_once = "a request closes just once, and is never rewritten"
const true_state = "a request's state says what happened"

const sample_report = Request { serial: 1, at: start, matter: :report("Rude") }

fn with_request(key: RequestKey, request: Request) -> State {
  var sample = sample_state()
  sample.requests.insert(key, request)
  sample
}

fn set_status(edit db: State, key: RequestKey, status: Status) {
  _ = db.requests.update(key, request => { request.status = status })
}

test "a report begins open, in its sender's name, on another's post that has words" {
  (user_id, sender_id, number) = (each("ann", "bo"), each("ann", "bo"), each(1..=3))
  request = each(
    sample_report,
    Request { ..sample_report, serial: 2 },
    Request { ..sample_report, at: start - 24h },
    Request { ..sample_report, status: :kept },
  )

  broken = broken_by(user_id, db => db.requests.put(("t", number, sender_id), request))
  is_fair = (user_id, sender_id, number) == ("bo", "bo", 1) and request == sample_report
  expect if is_fair { broken is none } else { broken == fairly_sent }
}

test "nobody makes over 20 requests in a day" {
  (earlier, now) = (each(19, 20), start + each(24h - 1ms, 24h))
  var before = sample_state()
  for number in 1..=earlier {
    before.requests.insert(("other", number, "bo"), sample_report)
  }

  request = Request { ..sample_report, serial: earlier + 1, at: now }
  broken = broken_by("bo", now: now, before: before, db => db.requests.put(("t", 1, "bo"), request))
  is_over = earlier == 20 and now < start + 24h
  expect if is_over { broken == "nobody makes over 20 requests in a day" } else { broken is none }
}

test "a request closes just once, and is never rewritten" {
  key: RequestKey = ("t", 1, "bo")
  kept = Request { ..sample_report, status: :kept }
  (was, request) = each(
    (kept, sample_report),
    (kept, Request { ..kept, status: :removed }),
    (sample_report, Request { ..kept, matter: :report("Fine") }),
    (sample_report, Request { ..kept, at: start - 24h }),
  )

  before = with_request(key, was)
  expect broken_by("mo", role: :admin, before: before, db => db.requests.put(key, request))
    == closes_once
  expect broken_by("mo", role: :admin, before: before, db => db.requests.remove(key)) == closes_once
}

test "a report is kept only by a moderator who didn't write the post" {
  key: RequestKey = ("t", 1, "bo")
  (user_id, role, status) =
    (each("ann", "bo"), each(Role.member, Role.moderator), each(Status.all[1..]))
  before = with_request(key, sample_report)
  broken = broken_by(user_id, role: role, before: before, db => set_status(edit db, key, status))
  is_true = user_id == "bo" and role is :moderator and status is :kept
  expect if is_true { broken is none } else { broken == true_state }
}

test "taking a post down closes its reports, and they say how it went" {
  key: RequestKey = ("t", 1, "bo")
  (is_removed, status) = (each(true, false), each(Status.all))
  user_id = if is_removed { "mo" } else { "ann" }
  broken = broken_by(user_id, role: :admin, before: with_request(key, sample_report), db => {
    db.posts.put(("t", 1), post_by("ann", content: if is_removed { :removed } else { :withdrawn }))
    if is_removed { record(edit db, "mo", :remove_post(1, "ann")) }
    set_status(edit db, key, status)
  })

  match (is_removed, status) {
    (true, :removed) | (false, :withdrawn) => expect broken is none
    (_, :open) => expect broken == "taking a post down closes its reports"
    else => expect broken == true_state
  }
}

const sample_ask = Request { serial: 1, at: start, matter: :ask("Please", start + 24h) }
const ask_follows_wait = "an ask closes when its wait ends"

test "an ask is from someone who is waiting, on their latest post, and lasts as long as the wait" {
  var before = sample_state()
  for author_id in ["ann", "bo"] { add_post(edit before, author_id, start) }
  (user_id, number, now) = (each("ann", "eve", "cy"), each(1..=5), start + each(0s, 24h))
  until = start + each(24h, 48h)
  request = Request { ..sample_ask, at: now, matter: :ask("", until) }
  broken = broken_by(
    user_id,
    now: now,
    before: before,
    db => db.requests.put(("t", number, user_id), request),
  )
  is_fair = (user_id, number, now, until) == ("ann", 3, start, start + 24h)
  expect if is_fair { broken is none } else { broken == fairly_sent }
}

test "an ask keeps its note, and its time can't be moved away from its wait's" {
  key: RequestKey = ("t", 1, "ann")
  before = with_request(key, sample_ask)
  reworded = Request { ..sample_ask, matter: each(:ask("Now", start + 24h), :report("Please")) }
  expect broken_by("ann", before: before, db => db.requests.put(key, reworded)) == closes_once
  moved = Request { ..sample_ask, matter: :ask("Please", start + each(1h, 48h)) }
  expect broken_by("ann", before: before, db => db.requests.put(key, moved)) == true_state
}

type Happening = nothing | share_frees | exemption_frees | renamed | post_frees | post_is_too_few

test "an ask closes just when its wait ends or a moderator declines it, and says which" {
  key: RequestKey = ("t", 1, "ann")
  (happening, status, is_late) = (each(Happening.all), each(Status.all), each(false, true))
  now = if is_late { start + 24h } else { start + 24h - 1ms }
  var before = with_request(key, sample_ask)
  if happening is :post_frees {
    for _ in 0..8 { add_post(edit before, "eve", start) }
  }

  decision: Decision? = match happening {
    :share_frees => :set_share(2)
    :exemption_frees => :exempt("ann")
    :renamed => :rename("Cars")
    else => none
  }

  broken = broken_by("mo", role: :moderator, now: now, before: before, db => {
    set_status(edit db, key, status)
    if happening is :post_frees | :post_is_too_few { add_post(edit db, "mo", now) }
    if decision is some(decided) {
      apply(edit db, decided)
      db.log.put(("t", 2), LogEntry { moderator_id: "mo", at: now, decision: decided })
    }
  })

  is_true = match (happening, status) {
    (:nothing, :open) => true
    (_, :wait_ended) => is_late or happening is :post_frees
    (:share_frees | :exemption_frees, :room_given)
      | (:renamed | :post_is_too_few, :open)
      | (:nothing, :declined) => not is_late
    else => false
  }

  expected = if status is :open { ask_follows_wait } else { true_state }
  expect if is_true { broken is none } else { broken == expected }
}

test "a member can't decline an ask" {
  key: RequestKey = ("t", 1, "ann")
  before = with_request(key, sample_ask)
  expect broken_by(each("ann", "bo"), before: before, db => set_status(edit db, key, :declined))
    == true_state
}

// ## Blank text

const not_blank = "no new title, post or reason is blank"

test "no new title, post or reason is blank" {
  (text, expected): (Text, Text?) = each(("?", none), ("\u{200b} \u{fffc}", not_blank))
  thread = Thread { title: text, last_post_at: start }
  expect broken_by("bo", db => add_thread(edit db, thread)) == expected
  expect broken_by_post("bo", 3, post_by("bo", content: :written(text))) == expected

  report = Request { ..sample_report, matter: :report(text) }
  expect broken_by("bo", db => db.requests.put(("t", 1, "bo"), report)) == expected

  broken = broken_by("mo", role: :moderator, db => {
    apply(edit db, :rename(text))
    record(edit db, "mo", :rename(text))
  })

  expect broken == expected
}

test "a thread whose title is already blank takes replies, and a blank report can be closed" {
  var before =
    with_request(("t", 1, "bo"), Request { ..sample_report, matter: :report("\u{200b}") })
  apply(edit before, :rename("\u{200b}"))
  expect broken_by("bo", now: start + 1h, before: before, db => add_post(edit db, "bo", start + 1h))
    is none
  expect broken_by(
    "mo",
    role: :moderator,
    before: before,
    db => set_status(edit db, ("t", 1, "bo"), :kept),
  ) is none
}

// ## Invariants

const times_agree = "a thread has posts, and the time of its last one"

test "a thread has an opening post" {
  thread = Thread { title: "Bees", last_post_at: start }
  expect broken_by("bo", db => db.threads.put("new", thread)) == times_agree
}

test "a thread's time moves with each post, and only then" {
  (now, wrong) = (start + 1h, start + each(1s, 2h))
  expect broken_by("bo", now: now, db => add_post(edit db, "bo", now)) is none
  expect broken_by("bo", now: now, db => db.posts.put(("t", 3), post_by("bo", now))) == times_agree
  expect broken_by("bo", now: now, db => set_time(edit db, now)) == times_agree
  expect broken_by("bo", db => add_thread(edit db, Thread { title: "Bees", last_post_at: wrong }))
    == times_agree
}

test "a post is still accepted after the clock has been set back" {
  expect broken_by("bo", now: start - 1h, db => add_post(edit db, "bo", start - 1h)) is none
}

test "a post answers only an earlier one" {
  answers = each(-1..=4)
  broken = broken_by_post("bo", 3, Post { ..post_by("bo"), answers })
  expect if answers is 1 | 2 {
    broken is none
  } else {
    broken == "a post answers only another that exists"
  }
}

// No change could save such rows, but a release could be started on them.
test "saved posts have to be numbered from 1, with no gaps" {
  numbers: List<Int> = each([1], [1, 2, 3], [0], [0, 1], [2], [1, 3], [1, 2, 4], [-1, 1, 2])
  empty = State {}
  var saved = copy empty
  for number in numbers { saved.posts.insert(("t", number), post_by("ann")) }

  expect posts_are_numbered(empty, saved) == (numbers is [1] | [1, 2, 3])
}

test "a release starts on rows that agree, and on no others" {
  var saved = sample_state()
  saved.posts.insert(("t", 3), Post { ..post_by("bo"), answers: 2 })
  expect saved.has_valid_rows()

  match each(0..4) {
    0 => saved.posts.remove(("t", each(1, 2)))
    1 => saved.posts.insert(("nowhere", 1), post_by("bo"))
    2 => saved.posts.insert(("t", 4), Post { ..post_by("bo"), answers: 5 })
    else => set_time(edit saved, start + 1s)
  }

  expect not saved.has_valid_rows()
}
