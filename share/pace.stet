// Slow mode itself: who has to wait, and what would free them. These functions are given only who
// posted and when, so whether a post has since been withdrawn can make no difference to them.

// How many of a thread's latest posts count.
pub const window = 10

pub const day = 24h

// How many of those one person may have before they wait.
pub type Share = Int where 1 <= it <= window, "Choose a share from 1 to 10."

pub const usual_share: Share = 3

pub data Turn { author_id: Text, at: Moment }

// A wait ends when others have written `posts_needed` more posts, or else at `until`.
pub data Wait { posts_needed: Int, until: Moment }

pub fn posts_by(turns: [Turn], member_id: Str) -> Int {
  turns.count(turn => turn.author_id == member_id)
}

// Returns none if the member may post now. `recent` is a thread's last ten posts, oldest first.
pub fn wait_for(recent: [Turn], member_id: Str, share: Share, now: Moment) -> Wait? {
  require recent.size <= window

  // Someone waits just when their share is full and they've posted within a day.
  claim (result is not none)
    == (recent.count(turn => turn.author_id == member_id) >= share
      and any turn in recent { turn.author_id == member_id and now < turn.at + 24h })

  if posts_by(recent, member_id) < share { return none }
  until = end_of_day(recent, member_id, now)
  if until == now { return none }

  // A young thread has empty places, which fill before any post is pushed out.
  empty_places = window - recent.size
  Wait { posts_needed: empty_places + posts_to_push_out(recent, member_id, share), until }
}

// Returns a day after the member's latest post, or `now` if that has passed. It goes by the times
// and not the order, which can disagree if the server's clock has been set back.
fn end_of_day(recent: [Turn], member_id: Str, now: Moment) -> Moment {
  var until = now
  for turn in recent {
    if turn.author_id == member_id and turn.at + day > until { until = turn.at + day }
  }

  until
}

// Returns how many of the oldest posts have to go before the member is under their share.
fn posts_to_push_out(recent: [Turn], member_id: Str, share: Share) -> Int {
  for gone in 0..recent.size {
    if posts_by(recent[gone..], member_id) < share { return gone }
  }

  recent.size
}

// Returns the last ten posts once `later` have followed `recent`.
pub fn followed_by(recent: [Turn], later: [Turn]) -> List<Turn> {
  claim result == last_ten(recent + later)

  var turns = List<Turn>()
  turns.extend(recent)
  turns.extend(later)
  turns[max(0, turns.size - window)..]
}

// ## What people can rely on

// That many posts by others put someone under their share, and no fewer do, whoever writes them.
pub proof fn posts_needed_is_exact(
  recent: [Turn],
  later: [Turn],
  member_id: Str,
  share: Share,
  now: Moment,
) {
  require recent.size <= 10
  require every turn in later { turn.author_id != member_id }
  claim if wait_for(recent, member_id, share, now) is some(wait) {
    (posts_by(last_ten(recent + later), member_id) < share) == (later.size >= wait.posts_needed)
  }
}

// The same is true of the wait itself. Fewer posts can only end it if the clock has been set back,
// so that an older post has the later time.
pub proof fn just_those_posts_end_the_wait(
  recent: [Turn],
  later: [Turn],
  member_id: Str,
  share: Share,
  now: Moment,
) {
  require recent.size <= 10
  require every turn in later { turn.author_id != member_id }

  spec is_free = wait_for(last_ten(recent + later), member_id, share, now) is none
  spec is_in_order = every j in 0..recent.size {
    every i in 0..j { recent[i].at <= recent[j].at }
  }

  claim if wait_for(recent, member_id, share, now) is some(wait) {
    if later.size >= wait.posts_needed { is_free } else if is_in_order { not is_free }
  }

  posts_needed_is_exact(recent, later, member_id, share, now)
}

// If nobody else posts, they're free from the time that they were told, and no sooner.
pub proof fn until_is_exact(
  recent: [Turn],
  member_id: Str,
  share: Share,
  now: Moment,
  then: Moment,
) {
  require recent.size <= 10
  claim if wait_for(recent, member_id, share, now) is some(wait) {
    (wait_for(recent, member_id, share, then) is none) == (then >= wait.until)
  }
}

// Nobody is shut out. Ten posts by others always free them, and so does a day, as long as no post
// is dated in the future.
pub proof fn every_wait_ends(recent: [Turn], member_id: Str, share: Share, now: Moment) {
  require recent.size <= 10
  claim if wait_for(recent, member_id, share, now) is some(wait) {
    1 <= wait.posts_needed <= 10
      and (wait.until <= now + 24h or any turn in recent { turn.at > now })
  }
}

// Nobody floods a thread. A post that's let through within a day of its author's last one leaves
// them with no more than their share.
pub proof fn nobody_passes_their_share(recent: [Turn], post: Turn, share: Share) {
  require recent.size <= 10
  require wait_for(recent, post.author_id, share, post.at) is none
  require any turn in recent { turn.author_id == post.author_id and post.at < turn.at + 24h }
  claim posts_by(last_ten(recent + [post]), post.author_id) <= share
}

// How many posts a wait needs depends only on who wrote the last ten, and not on when.
pub proof fn posts_needed_goes_by_authors(
  one: [Turn],
  other: [Turn],
  member_id: Str,
  share: Share,
) {
  require one.size == other.size
  require every i in 0..one.size { one[i].author_id == other[i].author_id }
  claim posts_by(one, member_id) == posts_by(other, member_id)
  claim posts_to_push_out(one, member_id, share) == posts_to_push_out(other, member_id, share)
}

// The claims' own version of what `followed_by` keeps. Its plain 10 is a check on `window`.
spec fn last_ten(turns: [Turn]) -> [Turn] { turns[max(0, turns.size - 10)..] }
