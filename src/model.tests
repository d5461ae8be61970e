// Plays long runs of random steps against both the server and a plain model of its rules. The model
// shares no code with the server, and finds a wait's length by trying one more post at a time.
import calls { Edit }
import random
import server/scenarios { Reply, TestClient, kill, start, wait }
import ../share/pace { Share }
import ./main { play }
import ./moderation { changing_share, record_of }
import ./other_reports { Tally }
import ./people { invited }
import ./posts { is_held, replying }
import ./queue
import ./requests { asking, reporting }
import ./room { Standing }
import ./state { Status }
import ./threads { Filter, filters_with, thread_by }

// A person is their place in the cast. Time passes in whole hours, and never just 24 of them.
data ModelPost { author: Int, hour: Int, is_down: Bool = false }

data ModelThread {
  id: Text,
  posts: List<ModelPost>,
  share: Int = 3,
  exempt: Set<Int> = Set(),
  record: List<Text> = [],
  is_unlisted: Bool = false,
}

const names: List<Text> = ["mo", "ann", "bo", "cy"]
const moderator = 0
const stranger = -1

fn ModelThread.strip(self) -> List<ModelPost> { @posts[max(0, @posts.size - 10)..] }

fn ModelThread.holds(self, person: Int, hour: Int) -> Bool {
  not @exempt.has(person)
    and @strip().count(post => post.author == person) >= @share
    and @posts.any(post => post.author == person and hour - post.hour < 24)
}

fn ModelThread.with_post(self, author: Int, hour: Int) -> ModelThread {
  ModelThread { ..self, posts: @posts + [ModelPost { author, hour }] }
}

fn ModelThread.posts_needed(self, person: Int, hour: Int) -> Int? {
  if not @holds(person, hour) { return none }
  1 + (@with_post(stranger, hour).posts_needed(person, hour) else 0)
}

// The moderator's decisions are on the record only if they change something.
fn ModelThread.set_share(edit self, share: Int) {
  if share != @share { @record.push("mo set the share to {share} of 10.") }
  @share = share
}

fn ModelThread.add_exemption(edit self, person: Int) {
  @exempt.add(person)
  @record.push("mo exempted {names[person]} to answer questions.")
}

fn ModelThread.end_exemption(edit self, person: Int) {
  @exempt.swap_remove(person)
  @record.push("mo ended the exemption for {names[person]}.")
}

fn ModelThread.remove_post(edit self, at: Int) {
  if not @posts[at].is_down {
    @record.push("mo removed post {at + 1} by {names[@posts[at].author]}.")
  }

  @posts[at].is_down = true
}

fn ModelThread.set_unlisted(edit self, is_unlisted: Bool) {
  if is_unlisted and not @is_unlisted { @record.push("mo unlisted the thread.") }
  if @is_unlisted and not is_unlisted { @record.push("mo listed the thread again.") }
  @is_unlisted = is_unlisted
}

fn shown_need(standing: Standing) -> Int? {
  if standing is :waiting(held) { held.posts_needed } else { none }
}

fn compare(cast: [(TestClient, Text)], person: Int, thread: ModelThread, hour: Int) {
  client = cast[person].0
  shown = client.send(Server.room.of(thread.id))
  expect shown.share == thread.share
  expect shown.places.map(it => (it.author, it.is_taken_down))
    == thread.strip().map(it => (names[it.author], it.is_down))
  expect shown_need(shown.me.standing) == thread.posts_needed(person, hour)
  expect shown.wait_after_reply == thread.with_post(person, hour).posts_needed(person, hour)

  authors = Set.of(thread.strip().map(post => post.author))
  expect shown.is_everyone_waiting
    == (authors.size >= 2 and thread.strip().all(post => thread.holds(post.author, hour)))

  waiting = cast[moderator].0.send(Server.room.who_would_wait(thread.id, 2))
  for other, name in names {
    voice = shown.voices.first_where(it => it.name == name)
    expect (voice?.posts else 0) == thread.strip().count(post => post.author == other)
    expect shown_need(voice?.standing else :free) == thread.posts_needed(other, hour)
    expect shown.exempt.any(it => it.name == name) == thread.exempt.has(other)
    expect waiting.has(name) == (ModelThread { ..thread, share: 2 }).holds(other, hour)
  }

  expect record_of(client, thread.id) == thread.record.reversed()

  // Nobody here opens a page, so every thread is unread.
  filters: List<Filter> = if thread.is_unlisted {
    [:unlisted]
  } else if thread.posts.any(post => post.author == person) {
    [:latest, :unread, :mine]
  } else {
    [:latest, :unread]
  }

  expect filters_with(client, thread.id) == filters
  listed = client.send(Server.threads.list(filters[0], "", "")).threads
  row = listed.first_where(it => it.id == thread.id) else panic("not listed")
  expect row.standing == shown.me.standing and row.places == shown.places
  expect row.post_count == thread.posts.size
}

// ## Requests
// The model closes each one as soon as it's over, and looks at all of them after every step.

// `post` is a place in its thread's posts, and for an ask it's the sender's latest.
data ModelRequest {
  thread_id: Text,
  post: Int,
  sender: Int,
  is_ask: Bool,
  day: Int,
  status: Status = :open,
}

// An ask whose sender is no longer held closes as `if_freed`.
fn close_what_is_over(
  edit sent: List<ModelRequest>,
  threads: [ModelThread],
  hour: Int,
  if_freed: Status,
) {
  for edit request in sent {
    thread = threads.first_where(it => it.id == request.thread_id) else never
    if request.status is :open and request.is_ask and not thread.holds(request.sender, hour) {
      request.status = if_freed
    }
  }
}

fn close_reports(edit sent: List<ModelRequest>, thread_id: Str, post: Int, status: Status) {
  for edit request in sent {
    is_on_post = request.thread_id == thread_id and request.post == post
    if request.status is :open and not request.is_ask and is_on_post { request.status = status }
  }
}

fn try_sending(
  edit sent: List<ModelRequest>,
  client: TestClient,
  thread: ModelThread,
  person: Int,
  hour: Int,
  reported: Int?,
) {
  post = reported else (thread.posts.find_last_where(it => it.author == person) else 0)
  request = ModelRequest {
    thread_id: thread.id,
    post,
    sender: person,
    is_ask: reported is none,
    day: (9 + hour) / 24,  // A scene starts just after 09:00 UTC.
  }

  is_allowed = (if request.is_ask {
    thread.holds(person, hour)
  } else {
    thread.posts[post].author != person and not thread.posts[post].is_down
  })
    and not sent.any(it => it.thread_id == thread.id and it.post == post and it.sender == person)
    and sent.count(it => it.sender == person and it.day == request.day) < 20

  call = if request.is_ask { asking(thread.id) } else { reporting(thread.id, post + 1) }
  expect (client.send(call) fails e and e.kind is :invalid | :forbidden) == (not is_allowed)
  if is_allowed { sent.push(request) }
}

type Answer = set_share | exempt | decline | remove | keep

const answers_to_ask: List<Answer> = [:set_share, :exempt, :decline]

// Keep is the likelier, so that some posts are left to report.
const answers_to_report: List<Answer> = [:remove, :keep, :keep]

// This is the least share that would free them, unless they have all ten posts.
fn ModelThread.share_to_offer(self, person: Int) -> Int {
  min(10, @strip().count(post => post.author == person) + 1)
}

// The moderator answers one request, which may have closed long ago.
fn try_answering(
  edit sent: List<ModelRequest>,
  cast: [(TestClient, Text)],
  edit thread: ModelThread,
  which: Int,
  answer: Answer,
) {
  request = copy sent[which]
  reply = send_answer(cast, thread, request, answer)
  has_all_ten = thread.strip().count(post => post.author == request.sender) == 10
  if not request.is_ask and thread.posts[request.post].author == moderator {
    expect reply.status() == 403
  } else if request.status is not :open {
    expect reply.contains("That request is already closed.")
  } else if answer is :set_share and has_all_ten {
    expect reply.contains("That share wouldn't free them.")
  } else {
    expect reply.status() == 200
    model_answer(edit sent, edit thread, which, answer)
  }
}

fn send_answer(
  cast: [(TestClient, Text)],
  thread: ModelThread,
  request: ModelRequest,
  answer: Answer,
) -> Reply {
  mo = cast[moderator].0
  (id, number, sender_id) = (thread.id, request.post + 1, cast[request.sender].1)
  change = Edit<Share>.of(thread.share, thread.share_to_offer(request.sender))
  match answer {
    :set_share => mo.post_call(Server.queue.set_share(id, number, sender_id, change))
    :exempt => mo.post_call(Server.queue.exempt(id, number, sender_id))
    :decline => mo.post_call(Server.queue.decline(id, number, sender_id))
    :remove => mo.post_call(Server.queue.remove(id, number, [sender_id]))
    :keep => mo.post_call(Server.queue.keep(id, number, [sender_id]))
  }
}

// An ask that this frees is left for `close_what_is_over`.
fn model_answer(
  edit sent: List<ModelRequest>,
  edit thread: ModelThread,
  which: Int,
  answer: Answer,
) {
  ModelRequest { post, sender, .. } = copy sent[which]
  match answer {
    :set_share => thread.set_share(thread.share_to_offer(sender))
    :exempt => thread.add_exemption(sender)
    :decline => sent[which].status = :declined
    :remove => {
      thread.remove_post(post)
      close_reports(edit sent, thread.id, post, :removed)
    }
    :keep => sent[which].status = :kept
  }
}

fn compare_requests(
  cast: [(TestClient, Text)],
  person: Int,
  sent: [ModelRequest],
  threads: [ModelThread],
  hour: Int,
) {
  own = sent.filter(it => it.sender == person).reversed()
  expect cast[person].0.send(Server.requests.mine(1)).requests
      .map(it => (it.thread_id, it.number, it.is_ask, it.status))
    == own[..min(own.size, 20)].map(it => (it.thread_id, it.post + 1, it.is_ask, it.status))

  // Each item's senders, and for an ask its wait, under its place and kind.
  var items = Map<(Text, Int, Bool), (List<Text>, Int?)>()
  for request in sent.filter(it => it.status is :open) {
    thread = threads.first_where(it => it.id == request.thread_id) else never
    if not request.is_ask and thread.posts[request.post].author == moderator { continue }
    needed = if request.is_ask { thread.posts_needed(request.sender, hour) } else { none }
    items.get_or_insert((thread.id, request.post + 1, request.is_ask), ([], needed)).0
      .push(names[request.sender])
  }

  mo = cast[moderator].0
  shown = mo.send(Server.queue.page(1)).items
  expect mo.send(Server.queue.size()) == items.size
  expect shown.map(it => (it.thread_id, it.number, it.details is :ask(_)))
    == items.keys()[..min(items.size, 20)]
  for i, item in shown {
    found: (List<Text>, Int?) = match item.details {
      :ask(ask) => ([ask.asker], ask.wait.posts_needed)
      :reports(post) => (post.reports.map(it => it.reporter), none)
    }

    expect found == items.values()[i]
    :reports(post) = item.details else continue
    for report in post.reports {
      sender = names.find(report.reporter) else panic("not in the cast")
      expect report.others
        == tally_of_others(sent, threads, sender, item.thread_id, item.number - 1)
    }
  }
}

// What the moderator is told about that person's reports of every post but this one.
fn tally_of_others(
  sent: [ModelRequest],
  threads: [ModelThread],
  sender: Int,
  thread_id: Str,
  post: Int,
) -> Tally {
  var tally = Tally { open: 0, kept: 0, removed: 0, withdrawn: 0 }
  for request in sent.filter(it => it.sender == sender and not it.is_ask) {
    thread = threads.first_where(it => it.id == request.thread_id) else never
    if thread.id == thread_id and request.post == post { continue }
    if thread.posts[request.post].author == moderator { continue }
    match request.status {
      :open => tally.open += 1
      :kept => tally.kept += 1
      :removed => tally.removed += 1
      :withdrawn => tally.withdrawn += 1
      else => panic("only an ask closes that way")
    }
  }

  tally
}

// ## A run
// Each round has a step in a thread, and then a step with requests. `weight` says how often one is
// chosen, and `if_freed` what becomes of an ask whose wait it ends.

table ThreadStep   | weight: F64 | if_freed: Status {
  reply            | 55.0        | :wait_ended
  take_down        | 8.0         | :wait_ended
  pass_time        | 4.0         | :wait_ended
  set_share        | 4.0         | :room_given
  toggle_exemption | 4.0         | :room_given
  set_unlisted     | 4.0         | :wait_ended
  restart          | 1.0         | :wait_ended
}

table RequestStep | weight: F64 {
  ask             | 3.0
  report          | 2.0
  answer          | 1.0
  nothing         | 2.0
}

// Its methods take each step on both the server and the model. `which` is a place in `threads`.
type Run {
  cast: List<(TestClient, Text)>,
  rng: random.Rng,
  threads: List<ModelThread>,
  sent: List<ModelRequest> = [],
  hour: Int = 0,
}

fn Run.take_thread_step(edit self, which: Int, person: Int) {
  step = ThreadStep.all[@rng.weighted(ThreadStep.all.map(it => it.weight)) else never]
  match step {
    :reply => @reply(which, person)
    :take_down => @take_down(which)
    :pass_time => {
      wait(13h)
      @hour += 13
    }
    :set_share => @set_share(which)
    :toggle_exemption => @toggle_exemption(which, person)
    :set_unlisted => @set_unlisted(which)
    :restart => {
      kill()
      start([])
    }
  }

  close_what_is_over(edit @sent, @threads, @hour, step.if_freed)
}

fn Run.reply(edit self, which: Int, person: Int) {
  edit thread = @threads[which]
  client = @cast[person].0
  if thread.holds(person, @hour) {
    expect is_held(client, thread.id)
  } else {
    thread.posts.push(ModelPost { author: person, hour: @hour })
    expect client.send(replying(thread.id)) == thread.posts.size
  }
}

// The post may already be down.
fn Run.take_down(edit self, which: Int) {
  edit thread = @threads[which]
  at = @rng.below(thread.posts.size)
  author = thread.posts[at].author
  if author == moderator or @rng.chance(0.5) {
    @cast[author].0.send(Server.posts.take_down(thread.id, at + 1, :withdraw))
    thread.posts[at].is_down = true
    close_reports(edit @sent, thread.id, at, :withdrawn)
  } else {
    @cast[moderator].0.send(Server.posts.take_down(thread.id, at + 1, :remove))
    thread.remove_post(at)
    close_reports(edit @sent, thread.id, at, :removed)
  }
}

fn Run.set_share(edit self, which: Int) {
  edit thread = @threads[which]
  share = @rng.between(1, 10)
  _ = @cast[moderator].0.send(changing_share(thread.id, thread.share, share))
  thread.set_share(share)
}

fn Run.toggle_exemption(edit self, which: Int, person: Int) {
  edit thread = @threads[which]
  (mo, member_id) = (@cast[moderator].0, @cast[person].1)
  if thread.exempt.has(person) {
    mo.send(Server.moderation.end_exemption(thread.id, member_id))
    thread.end_exemption(person)
  } else {
    mo.send(Server.moderation.exempt(thread.id, member_id))
    thread.add_exemption(person)
  }
}

fn Run.set_unlisted(edit self, which: Int) {
  edit thread = @threads[which]
  is_unlisted = @rng.chance(0.5)
  @cast[moderator].0.send(Server.moderation.set_unlisted(thread.id, is_unlisted))
  thread.set_unlisted(is_unlisted)
}

fn Run.take_request_step(edit self, which: Int, person: Int) {
  match RequestStep.all[@rng.weighted(RequestStep.all.map(it => it.weight)) else never] {
    :ask => try_sending(edit @sent, @cast[person].0, @threads[which], person, @hour, none)
    :report => {
      post = @rng.below(@threads[which].posts.size)
      try_sending(edit @sent, @cast[person].0, @threads[which], person, @hour, post)
    }
    :answer => @answer_a_recent_request()
    :nothing => {}
  }
}

fn Run.answer_a_recent_request(edit self) {
  if @sent.is_empty() { return }
  answered = @sent.size - 1 - @rng.below(min(@sent.size, 4))
  which = @threads.find_where(it => it.id == @sent[answered].thread_id) else never
  choices = if @sent[answered].is_ask { answers_to_ask } else { answers_to_report }
  answer = @rng.choice(choices) else never
  try_answering(edit @sent, @cast, edit @threads[which], answered, answer)
  close_what_is_over(edit @sent, @threads, @hour, :room_given)
}

test "the server agrees with a plain model of slow mode" (seed: u32) with scenarios {
  set_time_limit(5m)
  play(() => {
    cast = names.map(name => invited(name, if name == "mo" { :moderator } else { :member }))
    threads = [1, 2].map(author => ModelThread {
      id: thread_by([cast[author].0]),
      posts: [ModelPost { author, hour: 0 }],
    })

    var run = Run { cast, rng: random.new(seed), threads }
    for _ in 0..60 {
      // The first thread is busier, so that it gets well past ten posts.
      which = if run.rng.chance(0.75) { 0 } else { 1 }
      person = run.rng.below(cast.size)
      run.take_thread_step(which, person)
      compare(cast, person, run.threads[which], run.hour)
      run.take_request_step(which, person)
      compare_requests(cast, person, run.sent, run.threads, run.hour)
    }
  })
}
