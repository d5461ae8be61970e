// These tests break each rule in `State.rules` on purpose. The mutations never do, so nothing else
// would notice if a rule were weakened or removed.
import server/scenarios

const start = Moment.epoch()

fn post_by(author_id: Str, at: Moment = start, content: Content = :written("Hello")) -> Post {
  Post { author_id, at, content }
}

// Ann has filled her share of the thread "t". So has Eve, who is exempt.
fn sample_state() -> State {
  var sample = State {}
  sample.threads.insert("t", Thread {
    title: "Bikes",
    share: 1,
    exempt_ids: ["eve"],
    last_post_at: start,
  })

  sample.posts.insert(("t", 1), post_by("ann"))
  sample.posts.insert(("t", 2), post_by("eve", content: :withdrawn))
  record(edit sample, "mo", :exempt("eve"), number: 1)
  sample
}

// Returns whether the rules let `user_id` make this edit to the sample.
fn is_allowed(
  user_id: Str,
  role: Role = :member,
  now: Moment = start,
  before: State = sample_state(),
  make_edit: fn(edit State),
) -> Bool {
  var after = copy before, tx = saved_state.fake_tx(user_id, now, role.rank())
  make_edit(edit after)
  saved_state.run_rules(before, after, edit tx)
  tx.broken_rule is none
}

test "only moderators can set someone else's name" {
  expect is_allowed("ann", db => db.names.put("ann", "Ann"))
  expect not is_allowed("bo", db => db.names.put("ann", "Ann"))
  expect is_allowed("bo", role: :moderator, db => db.names.put("ann", "Ann"))
}

test "nobody changes their own name" {
  var before = sample_state()
  before.names.insert("ann", "Ann")
  role = each(Role.member, Role.admin)
  expect not is_allowed("ann", role: role, before: before, db => db.names.put("ann", "Admin"))
  expect not is_allowed("ann", before: before, db => db.names.remove("ann"))
}

fn chosen_password() -> members.PasswordHash {
  with saved_state.Store = database.open(store_options) {
    members.hash_password("a-password", database)
  }
}

test "a moderator can change or remove a name only until its owner has joined" with scenarios {
  (has_joined, is_removed) = (each(true, false), each(true, false))
  var tx = saved_state.fake_tx("mo", start, Role.admin.rank())
  password = if has_joined { chosen_password() } else { members.no_password() }
  id = members.add_account(edit tx, "ann@example.com", password, database).id

  var before = State {}
  before.names.insert(id, "Ann")
  var after = copy before
  if is_removed { after.names.remove(id) } else { after.names.put(id, "Anne") }
  saved_state.run_rules(before, after, edit tx)
  expect (tx.broken_rule is not none) == has_joined
}

test "a post goes at the end, with its true author and time" {
  expect is_allowed("bo", db => db.posts.put(("t", 3), post_by("bo")))
  expect not is_allowed("bo", db => db.posts.put(("t", each(0, 4)), post_by("bo")))
  expect not is_allowed("bo", db => db.posts.put(("t", 3), post_by("cy")))
  expect not is_allowed("bo", db => db.posts.put(("t", 3), post_by("bo", start - 24h)))
  expect not is_allowed("bo", db => db.posts.put(("nowhere", 1), post_by("bo")))
  expect not is_allowed("bo", db => {
    for number in 3..=4 { db.posts.put(("t", number), post_by("bo")) }
  })
}

test "nobody posts while they have to wait" {
  role = each(Role.member, Role.admin)
  expect not is_allowed("ann", role: role, db => db.posts.put(("t", 3), post_by("ann")))
  expect is_allowed("eve", db => db.posts.put(("t", 3), post_by("eve")))

  tomorrow = start + 24h
  expect is_allowed("ann", now: tomorrow, db => db.posts.put(("t", 3), post_by("ann", tomorrow)))
}

test "a post keeps its place, its author and its time" {
  expect not is_allowed("ann", role: :admin, db => db.posts.remove(("t", 1)))
  expect not is_allowed("ann", db => db.posts.put(("t", 1), post_by("", content: :withdrawn)))
  expect not is_allowed(
    "ann",
    db => db.posts.put(("t", 1), post_by("ann", start - 24h, :withdrawn)),
  )
}

test "a post is only withdrawn by its author or removed by a moderator, and never rewritten" {
  (withdrawn, removed) = (post_by("ann", content: :withdrawn), post_by("ann", content: :removed))
  expect is_allowed("ann", db => db.posts.put(("t", 1), withdrawn))
  expect not is_allowed("bo", role: :admin, db => db.posts.put(("t", 1), withdrawn))
  expect is_allowed("bo", role: :moderator, db => db.posts.put(("t", 1), removed))
  expect not is_allowed(each("ann", "bo"), db => db.posts.put(("t", 1), removed))

  rewritten = post_by("ann", content: :written("Goodbye"))
  expect not is_allowed("ann", role: :admin, db => db.posts.put(("t", 1), rewritten))
  expect not is_allowed("eve", db => db.posts.put(("t", 2), post_by("eve")))
}

test "taking a post down doesn't change which post it answers" {
  content: Content = each(:withdrawn, :removed)
  post = Post { ..post_by("ann", content: content), answers: 2 }
  expect not is_allowed("ann", role: :moderator, db => db.posts.put(("t", 1), post))
}

test "a post that's been taken down stays just as it is" {
  (withdrawn, removed) = (post_by("ann", content: :withdrawn), post_by("ann", content: :removed))
  (first, second) = each((withdrawn, removed), (removed, withdrawn))
  var before = sample_state()
  before.posts.put(("t", 1), first)
  expect not is_allowed("ann", role: :admin, before: before, db => db.posts.put(("t", 1), second))
}

test "a post doesn't begin as withdrawn or removed" {
  post = post_by("bo", content: each(:withdrawn, :removed))
  expect not is_allowed("bo", db => db.posts.put(("t", 3), post))
}

fn apply(edit db: State, decision: Decision) {
  db.threads.put("t", (db.threads.get("t") else never).after(decision))
}

fn record(edit db: State, moderator_id: Str, decision: Decision, number: Int = 2) {
  db.log.put(("t", number), LogEntry { moderator_id, at: start, decision })
}

test "only a moderator changes a thread, and the log says what they did" {
  decision: Decision = each(:set_share(9), :exempt("ann"), :end_exemption("eve"), :rename("Cars"))
  (role, is_truthful) = (each(Role.member, Role.moderator), each(true, false))
  was_allowed = is_allowed("mo", role: role, db => {
    apply(edit db, decision)
    record(edit db, "mo", if is_truthful { decision } else { :set_share(2) })
  })

  expect was_allowed == (role is :moderator and is_truthful)
  expect not is_allowed("mo", role: role, db => apply(edit db, decision))
}

test "a thread begins with the usual settings, and is never removed" {
  usual = Thread { title: "Bees", last_post_at: start }
  expect is_allowed("bo", db => db.threads.put("new", usual))
  expect not is_allowed(
    "bo",
    db => db.threads.put("new", usual.after(each(:set_share(9), :exempt("bo")))),
  )
  expect not is_allowed("mo", role: :admin, db => db.threads.remove("t"))
}

test "only a moderator adds to the log, and nobody alters it" {
  expect not is_allowed("bo", db => record(edit db, "bo", :set_share(1)))
  expect not is_allowed("mo", role: :admin, db => record(edit db, "bo", :set_share(1)))
  expect not is_allowed("mo", role: :admin, db => record(edit db, "mo", :set_share(1), number: 1))
  expect not is_allowed("mo", role: :admin, db => db.log.remove(("t", 1)))
}

test "a log entry goes at the end, with its true moderator and time" {
  (number, moderator_id, at) = (each(0..=3), each("mo", "bo"), start + each(0s, 1s))
  was_allowed = is_allowed("mo", role: :moderator, db => {
    apply(edit db, :set_share(9))
    record(edit db, "mo", :set_share(9))
    db.log.put(("t", number), LogEntry { moderator_id, at, decision: :set_share(9) })
  })

  expect was_allowed == (number == 2 and moderator_id == "mo" and at == start)
}

test "the log has nothing that didn't happen" {
  // The first four are already so, and the rest aren't.
  decision: Decision = each(
    :set_share(1),
    :exempt("eve"),
    :end_exemption("ann"),
    :rename("Bikes"),
    :set_share(9),
    :exempt("ann"),
    :end_exemption("eve"),
    :rename("Cars"),
  )
  entry = LogEntry { moderator_id: "mo", at: start, decision }
  expect not is_allowed("mo", role: :admin, db => db.log.put(("t", 2), entry))
  expect not is_allowed("mo", role: :admin, db => db.log.put(("nowhere", 1), entry))
}

test "a log entry says all that happened to its thread" {
  was = sample_state().threads.get("t") else never
  effects: List<(Decision, Thread)> = [
    (:set_share(9), Thread { ..was, share: 9 }),
    (:rename("Cars"), Thread { ..was, title: "Cars" }),
    (:exempt("ann"), Thread { ..was, exempt_ids: ["eve", "ann"] }),
    (:end_exemption("eve"), Thread { ..was, exempt_ids: [] }),
  ]

  lists: List<List<Text>> = [[], ["eve"], ["ann"], ["eve", "ann"], ["eve", "ann", "mo"]]
  thread = Thread {
    ..was,
    share: each(1, 9),
    title: each("Bikes", "Cars"),
    exempt_ids: lists[each(0..5)],
  }

  for (decision, effect) in effects {
    was_allowed = is_allowed("mo", role: :moderator, db => {
      db.threads.put("t", thread)
      record(edit db, "mo", decision)
    })

    expect was_allowed == (thread == effect)
  }
}

test "nobody moves another's bookmark" {
  bookmark = Private("ann", Bookmark { last_read: 1 })
  expect is_allowed("ann", db => db.bookmarks.put(("ann", "t"), bookmark))
  expect not is_allowed("mo", role: :admin, db => db.bookmarks.put(("ann", "t"), bookmark))
}
