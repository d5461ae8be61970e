// Plays long runs of random steps against both the server and a plain model of NOTES.md. The model
// shares no code with the server, and finds a wait's length by trying one more post at a time.
import calls { Edit }
import random
import server/scenarios { TestClient, kill, start, wait }
import ./main { play }
import ./moderation { changing_share, record_of }
import ./other_reports { Tally }
import ./people { invited }
import ./posts { is_held, replying }
import ./queue
import ./requests { asking, reporting }
import ./room { Standing }
import ./state { Status }
import ./threads { Filter, filters_with, thread_by }

// A person is their place in the cast. Time passes in whole hours, and never just 24 of them.
data ModelPost { author: Int, hour: Int, is_down: Bool = false }

data ModelThread {
  id: Text,
  posts: List<ModelPost>,
  share: Int = 3,
  exempt: Set<Int> = Set(),
  record: List<Text> = [],
  is_unlisted: Bool = false,
}

const names: List<Text> = ["mo", "ann", "bo", "cy"]
const moderator = 0
const stranger = -1

fn ModelThread.strip(self) -> List<ModelPost> { @posts[max(0, @posts.size - 10)..] }

fn ModelThread.holds(self, person: Int, hour: Int) -> Bool {
  not @exempt.has(person)
    and @strip().count(post => post.author == person) >= @share
    and @posts.any(post => post.author == person and hour - post.hour < 24)
}

fn ModelThread.with_post(self, author: Int, hour: Int) -> ModelThread {
  ModelThread { ..self, posts: @posts + [ModelPost { author, hour }] }
}

fn ModelThread.posts_needed(self, person: Int, hour: Int) -> Int? {
  if not @holds(person, hour) { return none }
  1 + (@with_post(stranger, hour).posts_needed(person, hour) else 0)
}

fn shown_need(standing: Standing) -> Int? {
  if standing is :waiting(held) { held.posts_needed } else { none }
}

fn compare(cast: [(TestClient, Text)], person: Int, thread: ModelThread, hour: Int) {
  client = cast[person].0
  shown = client.send(Server.room.of(thread.id))
  expect shown.share == thread.share
  expect shown.places.map(it => (it.author, it.is_taken_down))
    == thread.strip().map(it => (names[it.author], it.is_down))
  expect shown_need(shown.me.standing) == thread.posts_needed(person, hour)
  expect shown.wait_after_reply == thread.with_post(person, hour).posts_needed(person, hour)

  authors = Set.of(thread.strip().map(post => post.author))
  expect shown.is_everyone_waiting
    == (authors.size >= 2 and thread.strip().all(post => thread.holds(post.author, hour)))

  waiting = cast[moderator].0.send(Server.room.who_would_wait(thread.id, 2))
  for other, name in names {
    voice = shown.voices.first_where(it => it.name == name)
    expect (voice?.posts else 0) == thread.strip().count(post => post.author == other)
    expect shown_need(voice?.standing else :free) == thread.posts_needed(other, hour)
    expect shown.exempt.any(it => it.name == name) == thread.exempt.has(other)
    expect waiting.has(name) == (ModelThread { ..thread, share: 2 }).holds(other, hour)
  }

  expect record_of(client, thread.id) == thread.record.reversed()

  // Nobody here opens a page, so every thread is unread.
  filters: List<Filter> = if thread.is_unlisted {
    [:unlisted]
  } else if thread.posts.any(post => post.author == person) {
    [:latest, :unread, :mine]
  } else {
    [:latest, :unread]
  }

  expect filters_with(client, thread.id) == filters
  listed = client.send(Server.threads.list(filters[0], "", "")).threads
  row = listed.first_where(it => it.id == thread.id) else panic("not listed")
  expect row.standing == shown.me.standing and row.places == shown.places
  expect row.post_count == thread.posts.size
}

// ## Requests
// The model closes each one as soon as it's over, and looks at all of them after every step.

// `post` is a place in its thread's posts, and for an ask it's the sender's latest.
data ModelRequest {
  thread_id: Text,
  post: Int,
  sender: Int,
  is_ask: Bool,
  day: Int,
  status: Status = :open,
}

// `if_freed` says whether the step was a moderator's, or else a post or time passing.
fn close_what_is_over(
  edit sent: List<ModelRequest>,
  threads: [ModelThread],
  hour: Int,
  if_freed: Status,
) {
  for edit request in sent {
    thread = threads.first_where(it => it.id == request.thread_id) else never
    if request.status is :open and request.is_ask and not thread.holds(request.sender, hour) {
      request.status = if_freed
    }
  }
}

fn close_reports(edit sent: List<ModelRequest>, thread_id: Str, post: Int, status: Status) {
  for edit request in sent {
    is_on_post = request.thread_id == thread_id and request.post == post
    if request.status is :open and not request.is_ask and is_on_post { request.status = status }
  }
}

fn try_sending(
  edit sent: List<ModelRequest>,
  client: TestClient,
  thread: ModelThread,
  person: Int,
  hour: Int,
  reported: Int?,
) {
  post = reported else (thread.posts.find_last_where(it => it.author == person) else 0)
  request = ModelRequest {
    thread_id: thread.id,
    post,
    sender: person,
    is_ask: reported is none,
    day: (9 + hour) / 24,
  }

  is_allowed = (if request.is_ask {
    thread.holds(person, hour)
  } else {
    thread.posts[post].author != person and not thread.posts[post].is_down
  })
    and not sent.any(it => it.thread_id == thread.id and it.post == post and it.sender == person)
    and sent.count(it => it.sender == person and it.day == request.day) < 20

  call = if request.is_ask { asking(thread.id) } else { reporting(thread.id, post + 1) }
  expect (client.send(call) fails e and e.kind is :invalid | :forbidden) == (not is_allowed)
  if is_allowed { sent.push(request) }
}

// The moderator answers one request, which may have closed long ago.
fn try_answering(
  edit sent: List<ModelRequest>,
  cast: [(TestClient, Text)],
  edit thread: ModelThread,
  which: Int,
  way: Int,
) {
  ModelRequest { post, sender, is_ask, status, .. } = copy sent[which]
  (id, number, sender_id) = (copy thread.id, post + 1, cast[sender].1)
  share = min(10, thread.strip().count(it => it.author == sender) + 1)
  mo = cast[moderator].0
  reply = match (is_ask, way) {
    (true, 0) =>
      mo.post_call(Server.queue.set_share(id, number, sender_id, Edit.of(thread.share, share)))
    (true, 1) => mo.post_call(Server.queue.exempt(id, number, sender_id))
    (true, _) => mo.post_call(Server.queue.decline(id, number, sender_id))
    (false, 0) => mo.post_call(Server.queue.remove(id, number, [sender_id]))
    (false, _) => mo.post_call(Server.queue.keep(id, number, [sender_id]))
  }

  if not is_ask and thread.posts[post].author == moderator {
    expect reply.status() == 403
  } else if status is not :open {
    expect reply.contains("That request is already closed.")
  } else if is_ask and way == 0 and thread.strip().count(it => it.author == sender) == 10 {
    expect reply.contains("That share wouldn't free them.")
  } else {
    expect reply.status() == 200
    match (is_ask, way) {
      (true, 0) => {
        thread.share = share
        thread.record.push("mo set the share to {share} of 10.")
      }
      (true, 1) => {
        thread.exempt.add(sender)
        thread.record.push("mo exempted {names[sender]} to answer questions.")
      }
      (true, _) => sent[which].status = :declined
      (false, 0) => {
        thread.posts[post].is_down = true
        thread.record.push("mo removed post {number} by {names[thread.posts[post].author]}.")
        close_reports(edit sent, id, post, :removed)
      }
      (false, _) => sent[which].status = :kept
    }
  }
}

fn compare_requests(
  cast: [(TestClient, Text)],
  person: Int,
  sent: [ModelRequest],
  threads: [ModelThread],
  hour: Int,
) {
  own = sent.filter(it => it.sender == person).reversed()
  expect cast[person].0.send(Server.requests.mine(1)).requests
      .map(it => (it.thread_id, it.number, it.is_ask, it.status))
    == own[..min(own.size, 20)].map(it => (it.thread_id, it.post + 1, it.is_ask, it.status))

  // Each item's senders, and for an ask its wait, under its place and kind.
  var items = Map<(Text, Int, Bool), (List<Text>, Int?)>()
  for request in sent.filter(it => it.status is :open) {
    thread = threads.first_where(it => it.id == request.thread_id) else never
    if not request.is_ask and thread.posts[request.post].author == moderator { continue }
    needed = if request.is_ask { thread.posts_needed(request.sender, hour) } else { none }
    items.get_or_insert((thread.id, request.post + 1, request.is_ask), ([], needed)).0
      .push(names[request.sender])
  }

  mo = cast[moderator].0
  shown = mo.send(Server.queue.page(1)).items
  expect mo.send(Server.queue.size()) == items.size
  expect shown.map(it => (it.thread_id, it.number, it.details is :ask(_)))
    == items.keys()[..min(items.size, 20)]
  for i, item in shown {
    found: (List<Text>, Int?) = match item.details {
      :ask(ask) => ([ask.asker], ask.wait.posts_needed)
      :reports(post) => (post.reports.map(it => it.reporter), none)
    }

    expect found == items.values()[i]
    :reports(post) = item.details else continue
    for report in post.reports {
      sender = names.find(report.reporter) else panic("not in the cast")
      expect report.others
        == tally_of_others(sent, threads, sender, item.thread_id, item.number - 1)
    }
  }
}

// What the moderator is told about that person's reports of every post but this one.
fn tally_of_others(
  sent: [ModelRequest],
  threads: [ModelThread],
  sender: Int,
  thread_id: Str,
  post: Int,
) -> Tally {
  var tally = Tally { open: 0, kept: 0, removed: 0, withdrawn: 0 }
  for request in sent.filter(it => it.sender == sender and not it.is_ask) {
    thread = threads.first_where(it => it.id == request.thread_id) else never
    if thread.id == thread_id and request.post == post { continue }
    if thread.posts[request.post].author == moderator { continue }
    match request.status {
      :open => tally.open += 1
      :kept => tally.kept += 1
      :removed => tally.removed += 1
      :withdrawn => tally.withdrawn += 1
      else => panic("only an ask closes that way")
    }
  }

  tally
}

test "the server agrees with a plain model of slow mode" (seed: u32) with scenarios {
  set_time_limit(5m)
  play(() => {
    cast = names.map(name => invited(name, if name == "mo" { :moderator } else { :member }))
    (mo, _) = cast[moderator]
    var rng = random.new(seed), hour = 0, sent = List<ModelRequest>()
    var model = [1, 2].map(author => ModelThread {
      id: thread_by([cast[author].0]),
      posts: [ModelPost { author, hour }],
    })

    for _ in 0..60 {
      // One thread is busier, so that it gets well past ten posts.
      which = if rng.below(4) == 0 { 1 } else { 0 }
      edit thread = model[which]
      person = rng.below(cast.size)
      (client, member_id) = cast[person]
      step = rng.below(20)
      match step {
        0 => {
          share = 1 + rng.below(10)
          _ = mo.send(changing_share(thread.id, thread.share, share))
          if share != thread.share { thread.record.push("mo set the share to {share} of 10.") }
          thread.share = share
        }
        1 if thread.exempt.has(person) => {
          mo.send(Server.moderation.end_exemption(thread.id, member_id))
          thread.exempt.swap_remove(person)
          thread.record.push("mo ended the exemption for {names[person]}.")
        }
        1 => {
          mo.send(Server.moderation.exempt(thread.id, member_id))
          thread.exempt.add(person)
          thread.record.push("mo exempted {names[person]} to answer questions.")
        }
        2 | 3 => {
          at = rng.below(thread.posts.size)
          author = thread.posts[at].author
          if author == moderator or rng.below(2) == 0 {
            cast[author].0.send(Server.posts.take_down(thread.id, at + 1, :withdraw))
            close_reports(edit sent, thread.id, at, :withdrawn)
          } else {
            mo.send(Server.posts.take_down(thread.id, at + 1, :remove))
            close_reports(edit sent, thread.id, at, :removed)
            if not thread.posts[at].is_down {
              thread.record.push("mo removed post {at + 1} by {names[author]}.")
            }
          }

          thread.posts[at].is_down = true
        }
        4 => {
          wait(13h)
          hour += 13
        }
        5 if person == 0 => {
          kill()
          start([])
        }
        6 => {
          is_unlisted = rng.below(2) == 0
          mo.send(Server.moderation.set_unlisted(thread.id, is_unlisted))
          match (thread.is_unlisted, is_unlisted) {
            (false, true) => thread.record.push("mo unlisted the thread.")
            (true, false) => thread.record.push("mo listed the thread again.")
            else => {}
          }

          thread.is_unlisted = is_unlisted
        }
        else => if thread.holds(person, hour) {
          expect is_held(client, thread.id)
        } else {
          thread.posts.push(ModelPost { author: person, hour })
          expect client.send(replying(thread.id)) == thread.posts.size
        }
      }

      compare(cast, person, thread, hour)
      close_what_is_over(edit sent, model, hour, if step <= 1 { :room_given } else { :wait_ended })

      match rng.below(8) {
        0 | 1 | 2 => try_sending(edit sent, client, model[which], person, hour, none)
        3 | 4 => try_sending(
          edit sent,
          client,
          model[which],
          person,
          hour,
          rng.below(model[which].posts.size),
        )
        5 if not sent.is_empty() => {
          answered = sent.size - 1 - rng.below(min(sent.size, 4))
          place = model.find_where(it => it.id == sent[answered].thread_id) else never
          try_answering(edit sent, cast, edit model[place], answered, rng.below(3))
          close_what_is_over(edit sent, model, hour, :room_given)
        }
        else => {}
      }

      compare_requests(cast, person, sent, model, hour)
    }
  })
}
