// Who has been taking up the room in a thread, and where each of them stands.
import server/backend { Now, Staff, User }
import ../share/pace { Share, Turn, Wait }
import ./access
import ./account
import ./state { State, Thread }

// One of a thread's last ten posts.
pub data Place { key number: Int, author_id: Text, author: Text, is_taken_down: Bool }

pub type Standing = free | exempt | waiting(Wait)

// A person, and how many of the last ten posts are theirs.
pub data Voice { key id: Text, name: Text, posts: Int, standing: Standing }

pub data Room {
  share: Share,
  places: List<Place>,  // The oldest is first.
  voices: List<Voice>,  // The loudest is first.
  exempt: List<Voice>,
  me: Voice,
  wait_after_reply: Int?,  // How many posts the user would wait for, if they replied now.
}

// A page runs a query that takes `now` every few seconds, so it sees a day's wait end by itself.
export query of(user: User, db: State, now: Now, thread_id: Text) -> Room {
  thread = access.thread(db, user, thread_id)
  recent = db.last_ten(thread_id)
  after_reply = pace.followed_by(recent, [Turn { author_id: user.id, at: now }])
  Room {
    share: thread.share,
    places: places(db, user, thread_id),
    voices: voices(db, thread, recent, now),
    exempt: thread.exempt_ids.map(id => voice(db, thread, recent, id, now)),
    me: voice(db, thread, recent, user.id, now),
    wait_after_reply: access.wait_in(thread, after_reply, user.id, now)?.posts_needed,
  }
}

// Gives the names of those who would be waiting if the thread had this share.
export query who_would_wait(
  staff: Staff,
  db: State,
  now: Now,
  thread_id: Text,
  share: Share,
) -> List<Text> {
  thread = Thread { ..access.thread_to_moderate(db, staff, thread_id), share }
  everyone = voices(db, thread, db.last_ten(thread_id), now)
  everyone.filter(it => it.standing is :waiting(_)).map(it => it.name)
}

pub fn places(db: State, user: User, thread_id: Str) -> List<Place> {
  count = db.post_count(thread_id)
  size = min(count, pace.window)
  List.filled_by(size, i => {
    number = count - size + 1 + i
    post = access.post(db, user, thread_id, number)
    Place {
      number,
      author_id: post.author_id,
      author: account.name_of(db, post.author_id),
      is_taken_down: post.content is not :written(_),
    }
  })
}

fn voices(db: State, thread: Thread, recent: [Turn], now: Moment) -> List<Voice> {
  var found = List<Voice>()
  for id in Set.of(recent.map(turn => turn.author_id)) {
    found.push(voice(db, thread, recent, id, now))
  }

  found.sorted_by(it => -it.posts)
}

fn voice(db: State, thread: Thread, recent: [Turn], id: Str, now: Moment) -> Voice {
  Voice {
    id,
    name: account.name_of(db, id),
    posts: pace.posts_by(recent, id),
    standing: standing(thread, recent, id, now),
  }
}

pub fn standing(thread: Thread, recent: [Turn], id: Str, now: Moment) -> Standing {
  require recent.size <= pace.window

  // Someone is shown as waiting just when they'd be refused, and with the rule's own figures.
  spec held = if thread.exempt_ids.has(id) {
    none
  } else {
    pace.wait_for(recent, id, thread.share, now)
  }

  claim if result is :waiting(shown) { held == shown } else { held is none }

  if access.wait_in(thread, recent, id, now) is some(wait) { return :waiting(wait) }
  if thread.exempt_ids.has(id) { :exempt } else { :free }
}
