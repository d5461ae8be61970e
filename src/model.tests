// Plays long runs of random steps against both the server and a plain model of NOTES.md. The model
// shares no code with the server, and finds a wait's length by trying one more post at a time.
import random
import server/scenarios { TestClient, kill, start, wait }
import ./main { play }
import ./moderation { changing_share }
import ./people { invited }
import ./posts { is_held, replying }
import ./room { Standing }
import ./threads { Filter, filters_with, thread_by }

// A person is their place in the cast. Time passes in whole hours, and never just 24 of them.
data ModelPost { author: Int, hour: Int, is_down: Bool = false }

data ModelThread {
  id: Text,
  posts: List<ModelPost>,
  share: Int = 3,
  exempt: Set<Int> = Set(),
  record: List<Text> = [],
  is_unlisted: Bool = false,
}

const names: List<Text> = ["mo", "ann", "bo", "cy"]
const moderator = 0
const stranger = -1

fn ModelThread.strip(self) -> List<ModelPost> { @posts[max(0, @posts.size - 10)..] }

fn ModelThread.holds(self, person: Int, hour: Int) -> Bool {
  not @exempt.has(person)
    and @strip().count(post => post.author == person) >= @share
    and @posts.any(post => post.author == person and hour - post.hour < 24)
}

fn ModelThread.with_post(self, author: Int, hour: Int) -> ModelThread {
  ModelThread { ..self, posts: @posts + [ModelPost { author, hour }] }
}

fn ModelThread.posts_needed(self, person: Int, hour: Int) -> Int? {
  if not @holds(person, hour) { return none }
  1 + (@with_post(stranger, hour).posts_needed(person, hour) else 0)
}

fn shown_need(standing: Standing) -> Int? {
  if standing is :waiting(held) { held.posts_needed } else { none }
}

fn compare(cast: [(TestClient, Text)], person: Int, thread: ModelThread, hour: Int) {
  client = cast[person].0
  shown = client.send(Server.room.of(thread.id))
  expect shown.share == thread.share
  expect shown.places.map(it => (it.author, it.is_taken_down))
    == thread.strip().map(it => (names[it.author], it.is_down))
  expect shown_need(shown.me.standing) == thread.posts_needed(person, hour)
  expect shown.wait_after_reply == thread.with_post(person, hour).posts_needed(person, hour)

  waiting = cast[moderator].0.send(Server.room.who_would_wait(thread.id, 2))
  for other, name in names {
    voice = shown.voices.first_where(it => it.name == name)
    expect (voice?.posts else 0) == thread.strip().count(post => post.author == other)
    expect shown_need(voice?.standing else :free) == thread.posts_needed(other, hour)
    expect shown.exempt.any(it => it.name == name) == thread.exempt.has(other)
    expect waiting.has(name) == (ModelThread { ..thread, share: 2 }).holds(other, hour)
  }

  expect client.send(Server.moderation.log(thread.id)).map(it => it.sentence)
    == thread.record.reversed()

  // Nobody here opens a page, so every thread is unread.
  filters: List<Filter> = if thread.is_unlisted {
    [:unlisted]
  } else if thread.posts.any(post => post.author == person) {
    [:latest, :unread, :mine]
  } else {
    [:latest, :unread]
  }

  expect filters_with(client, thread.id) == filters
  listed = client.send(Server.threads.list(filters[0], "", "")).threads
  row = listed.first_where(it => it.id == thread.id) else panic("not listed")
  expect row.standing == shown.me.standing and row.places == shown.places
  expect row.post_count == thread.posts.size
}

test "the server agrees with a plain model of slow mode" (seed: u32) with scenarios {
  set_time_limit(5m)
  play(() => {
    cast = names.map(name => invited(name, if name == "mo" { :moderator } else { :member }))
    (mo, _) = cast[moderator]
    var rng = random.new(seed), hour = 0
    var model = [1, 2].map(author => ModelThread {
      id: thread_by([cast[author].0]),
      posts: [ModelPost { author, hour }],
    })

    for _ in 0..60 {
      // One thread is busier, so that it gets well past ten posts.
      edit thread = model[if rng.below(4) == 0 { 1 } else { 0 }]
      person = rng.below(cast.size)
      (client, member_id) = cast[person]
      match rng.below(20) {
        0 => {
          share = 1 + rng.below(10)
          _ = mo.send(changing_share(thread.id, thread.share, share))
          if share != thread.share { thread.record.push("mo set the share to {share} of 10.") }
          thread.share = share
        }
        1 if thread.exempt.has(person) => {
          mo.send(Server.moderation.end_exemption(thread.id, member_id))
          thread.exempt.swap_remove(person)
          thread.record.push("mo ended the exemption for {names[person]}.")
        }
        1 => {
          mo.send(Server.moderation.exempt(thread.id, member_id))
          thread.exempt.add(person)
          thread.record.push("mo exempted {names[person]} to answer questions.")
        }
        2 | 3 => {
          at = rng.below(thread.posts.size)
          author = thread.posts[at].author
          if author == moderator or rng.below(2) == 0 {
            cast[author].0.send(Server.posts.take_down(thread.id, at + 1, :withdraw))
          } else {
            mo.send(Server.posts.take_down(thread.id, at + 1, :remove))
            if not thread.posts[at].is_down {
              thread.record.push("mo removed post {at + 1} by {names[author]}.")
            }
          }

          thread.posts[at].is_down = true
        }
        4 => {
          wait(13h)
          hour += 13
        }
        5 if person == 0 => {
          kill()
          start([])
        }
        6 => {
          is_unlisted = rng.below(2) == 0
          mo.send(Server.moderation.set_unlisted(thread.id, is_unlisted))
          match (thread.is_unlisted, is_unlisted) {
            (false, true) => thread.record.push("mo unlisted the thread.")
            (true, false) => thread.record.push("mo listed the thread again.")
            else => {}
          }

          thread.is_unlisted = is_unlisted
        }
        else => if thread.holds(person, hour) {
          expect is_held(client, thread.id)
        } else {
          thread.posts.push(ModelPost { author: person, hour })
          expect client.send(replying(thread.id)) == thread.posts.size
        }
      }

      compare(cast, person, thread, hour)
    }
  })
}
