// Who has been taking up the room in a thread, and where each of them stands.
import server/backend { Now, Staff, User }
import ../share/pace { Share, Turn, Wait }
import ./access
import ./account
import ./state { State, Status, Thread }

// One of a thread's last ten posts.
pub data Place { key number: Int, author_id: Text, author: Text, is_taken_down: Bool }

pub type Standing = free | exempt | waiting(Wait)

// A person, and how many of the last ten posts are theirs.
pub data Voice { key id: Text, name: Text, posts: Int, standing: Standing }

pub data Room {
  share: Share,
  places: List<Place>,  // The oldest is first.
  voices: List<Voice>,  // The loudest is first.
  exempt: List<Voice>,
  me: Voice,
  wait_after_reply: Int?,  // How many posts the user would wait for, if they replied now.
  is_everyone_waiting: Bool,
  my_ask: Status?,  // This is none unless they've asked for room since their latest post.
}

// A page runs a query that takes `now` every few seconds, so it sees a day's wait end by itself.
export query of(user: User, db: State, now: Now, thread_id: Text) -> Room {
  claim if db.is_valid() { succeeds == db.threads.has(thread_id) }

  // It's this user's wait, by this thread's settings and posts.
  claim if succeeds and db.last_ten(thread_id) returns counted {
    db.threads.row(thread_id) is some(saved)
      and result.share == saved.share
      and result.me.standing == standing(saved, counted, user.id, now)
      and result.wait_after_reply == wait_after_reply(saved, counted, user.id, now)
      and are_last_ten(result.places, counted)
  }

  claim if succeeds {
    result.me.posts == result.places.count(place => place.author_id == user.id)
  }

  thread = access.thread(db, user, thread_id)
  recent = db.last_ten(thread_id)
  Room {
    share: thread.share,
    places: places(db, user, thread_id),
    voices: voices(db, thread, recent, now),
    exempt: thread.exempt_ids.map(id => voice(db, thread, recent, id, now)),
    me: voice(db, thread, recent, user.id, now),
    wait_after_reply: wait_after_reply(thread, recent, user.id, now),
    is_everyone_waiting: is_everyone_waiting(thread, recent, now),
    my_ask: access.own_ask(db, user, thread_id, recent, now),
  }
}

// Someone who has a thread to themselves isn't "everyone", so this takes two authors.
pub fn is_everyone_waiting(thread: Thread, recent: [Turn], now: Moment) -> Bool {
  recent.any(turn => turn.author_id != recent[0].author_id)
    and recent.all(turn => access.wait_in(thread, recent, turn.author_id, now) is not none)
}

pub fn wait_after_reply(thread: Thread, recent: [Turn], id: Str, now: Moment) -> Int? {
  after_reply = pace.followed_by(recent, [Turn { author_id: id, at: now }])
  access.wait_in(thread, after_reply, id, now)?.posts_needed
}

// A reply is posted some time after its warning was worked out.
pub proof fn warning_holds_at_any_time(
  thread: Thread,
  recent: [Turn],
  id: Str,
  one: Now,
  other: Now,
) {
  require recent.size <= 10
  claim wait_after_reply(thread, recent, id, one) == wait_after_reply(thread, recent, id, other)

  pace.posts_needed_goes_by_authors(
    pace.followed_by(recent, [Turn { author_id: id, at: one }]),
    pace.followed_by(recent, [Turn { author_id: id, at: other }]),
    id,
    thread.share,
  )
}

// Gives the names of those who would be waiting if the thread had this share.
export query who_would_wait(
  staff: Staff,
  db: State,
  now: Now,
  thread_id: Text,
  share: Share,
) -> List<Text> {
  thread = Thread { ..access.thread_to_moderate(db, staff, thread_id), share }
  everyone = voices(db, thread, db.last_ten(thread_id), now)
  everyone.filter(it => it.standing is :waiting(_)).map(it => it.name)
}

pub fn places(db: State, user: User, thread_id: Str) -> List<Place> {
  claim if db.is_valid() or db.last_ten(thread_id) returns _ { succeeds }
  claim if succeeds and db.last_ten(thread_id) returns recent { are_last_ten(result, recent) }
  claim if succeeds {
    every i in 0..result.size {
      result[i].number == db.posts.count_under(thread_id) - result.size + 1 + i
        and db.posts.row((thread_id, result[i].number)) is some(saved)
        and result[i].is_taken_down == (saved.content is :withdrawn | :removed)
    }
  }

  proof state.no_number_is_skipped(db, thread_id)

  count = db.post_count(thread_id)
  size = min(count, pace.window)
  var strip = List<Place>()
  for i in 0..size {
    number = count - size + 1 + i
    post = access.post(db, user, thread_id, number)
    strip.push(Place {
      number,
      author_id: post.author_id,
      author: account.name_of(db, post.author_id),
      is_taken_down: post.content is not :written(_),
    })
  }

  strip
}

// The strip has a place for each post that a wait counts, in the same order.
pub spec fn are_last_ten(strip: [Place], recent: [Turn]) -> Bool {
  strip.size == recent.size
    and every i in 0..strip.size { strip[i].author_id == recent[i].author_id }
}

fn voices(db: State, thread: Thread, recent: [Turn], now: Moment) -> List<Voice> {
  var found = List<Voice>()
  for id in Set.of(recent.map(turn => turn.author_id)) {
    found.push(voice(db, thread, recent, id, now))
  }

  found.sorted_by(it => -it.posts)
}

fn voice(db: State, thread: Thread, recent: [Turn], id: Str, now: Moment) -> Voice {
  Voice {
    id,
    name: account.name_of(db, id),
    posts: pace.posts_by(recent, id),
    standing: standing(thread, recent, id, now),
  }
}

pub fn standing(thread: Thread, recent: [Turn], id: Str, now: Moment) -> Standing {
  require recent.size <= pace.window

  // Someone is shown as waiting just when they'd be refused, and with the rule's own figures.
  spec held = if thread.exempt_ids.has(id) {
    none
  } else {
    pace.wait_for(recent, id, thread.share, now)
  }

  claim if result is :waiting(shown) { held == shown } else { held is none }

  if access.wait_in(thread, recent, id, now) is some(wait) { return :waiting(wait) }
  if thread.exempt_ids.has(id) { :exempt } else { :free }
}
