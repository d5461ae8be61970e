// What a member can rely on from one call to the next. Each function makes the calls that a page
// would, and is proved to return true for every State and every input. Nothing runs them.
import server/backend { Now, Staff, Tx, User }
import ../share/pace
import ./access { Takedown }
import ./moderation
import ./posts { Reply }
import ./room
import ./state { Body, State }

// A reply is refused just when the thread's screen would show its author as waiting, or they've
// reached the daily limit.
pub fn only_those_shown_waiting_are_refused(
  user: User,
  edit db: State,
  edit tx: Tx,
  thread_id: Text,
  body: Body,
) -> Bool fails nothing {
  require user.id == tx.user_id
  claim result

  shown = room.of(user, db, tx.now, thread_id) catch _ { return true }
  is_held = shown.me.standing is :waiting(_) or db.is_at_daily_limit(user.id, tx.now)
  _ = posts.reply(user, edit db, edit tx, thread_id, Reply { body }) catch _ { return is_held }
  not is_held
}

// "After this reply you'll wait for N more posts" comes true, however long the reply takes to
// write. Someone who wasn't warned doesn't wait.
pub fn the_warning_comes_true(
  user: User,
  edit db: State,
  edit tx: Tx,
  warned_at: Now,
  thread_id: Text,
  written: Reply,
) -> Bool fails nothing {
  require user.id == tx.user_id
  claim result

  before = room.of(user, db, warned_at, thread_id) catch _ { return true }
  spec was = db
  _ = posts.reply(user, edit db, edit tx, thread_id, written) catch _ { return true }
  after = room.of(user, db, tx.now, thread_id) catch _ { return false }
  proof {
    recent = was.last_ten(thread_id)
    turn = pace.Turn { author_id: user.id, at: tx.now }
    prove db.last_ten(thread_id) == pace.followed_by(recent, [turn])
    if was.threads.row(thread_id) is some(thread) {
      room.warning_holds_at_any_time(thread, recent, user.id, warned_at, tx.now)
    }
  }

  if after.me.standing is :waiting(wait) {
    before.wait_after_reply == wait.posts_needed
  } else {
    before.wait_after_reply is none
  }
}

// Taking a post down changes nothing about anyone's wait.
pub fn a_takedown_buys_no_turn(
  user: User,
  edit db: State,
  edit tx: Tx,
  now: Now,
  anyone: User,
  thread_id: Text,
  number: Int,
  how: Takedown,
) -> Bool fails nothing {
  claim result

  before = room.of(anyone, db, now, thread_id) catch _ { return true }
  spec was = db
  posts.take_down(user, edit db, edit tx, thread_id, number, how) catch _ { return true }
  after = room.of(anyone, db, now, thread_id) catch _ { return false }
  prove db.last_ten(thread_id) == was.last_ten(thread_id)
  after.me.standing == before.me.standing
}

// Nor does unlisting a thread, or listing it again.
pub fn unlisting_changes_no_wait(
  staff: Staff,
  edit db: State,
  edit tx: Tx,
  now: Now,
  anyone: User,
  thread_id: Text,
  is_unlisted: Bool,
) -> Bool fails nothing {
  claim result

  before = room.of(anyone, db, now, thread_id) catch _ { return true }
  moderation.set_unlisted(staff, edit db, edit tx, thread_id, is_unlisted) catch _ { return true }
  after = room.of(anyone, db, now, thread_id) catch _ { return false }
  after.me.standing == before.me.standing
}

// A reply slides the last ten along by one, which is how share/pace.stet counts a wait down.
pub fn a_reply_takes_one_place(
  user: User,
  edit db: State,
  edit tx: Tx,
  thread_id: Text,
  written: Reply,
) -> Bool fails nothing {
  claim result

  recent = db.last_ten(thread_id)
  _ = posts.reply(user, edit db, edit tx, thread_id, written) catch _ { return true }
  db.last_ten(thread_id)
    == pace.followed_by(recent, [pace.Turn { author_id: tx.user_id, at: tx.now }])
}
