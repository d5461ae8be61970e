const start = Moment.epoch()

// Each letter is a post by the person with that id, a minute after the one before.
fn turns(authors: Str) -> List<Turn> {
  List.filled_by(authors.size, i => Turn { author_id: authors[i..i + 1], at: start + 1m * i })
}

fn needed_by_a(authors: Str, share: Share) -> Int? {
  wait_for(turns(authors), "a", share, start + 1h)?.posts_needed
}

test "someone under their share never waits" {
  expect needed_by_a(each("", "aa", "bbbbbbbbbb", "bcbcbcbcaa"), 3) is none
  expect needed_by_a("baaaaaaaaa", 10) is none
}

test "a full share waits for enough of its posts to be pushed out" {
  expect needed_by_a("abbbbbbbaa", 3) == 1
  expect needed_by_a("bbabcabcab", 3) == 3
  expect needed_by_a("bbbbbbbbba", 1) == 10
  expect needed_by_a("aaaaaaaaaa", 10) == 1
  expect needed_by_a("aaaaaaaaaa", 3) == 8
}

test "in a young thread, the empty places have to fill first" {
  expect needed_by_a("aaa", 3) == 8
  expect needed_by_a("baaab", 3) == 7
  expect needed_by_a("a", 1) == 10
}

test "the day runs from their own latest post" {
  until = start + 2m + 24h
  expect wait_for(turns("abab"), "a", 2, until - 1ms)?.until == until
  expect wait_for(turns("abab"), "a", 2, until) is none
}

test "the day buys one post, and not a fresh share" {
  tomorrow = start + 25h
  recent = followed_by(turns("aaa"), [Turn { author_id: "a", at: tomorrow }])
  expect wait_for(recent, "a", 3, tomorrow) == Wait { posts_needed: 8, until: tomorrow + 24h }
}

test "posts at the same moment, or out of order, all count" {
  late = start + each(0s, 1h, 87_600h)
  recent = [Turn { author_id: "a", at: late }, Turn { author_id: "a", at: start }]
  expect wait_for(recent, "a", 2, start) == Wait { posts_needed: 9, until: late + 24h }
}

test "a wait can end early if it rests on a post that's dated out of order" {
  recent = [Turn { author_id: "a", at: start + 240h }] + turns("aabbbbbbb")
  expect wait_for(recent, "a", 2, start + 48h)?.posts_needed == 2
  expect wait_for(followed_by(recent, turns("c")), "a", 2, start + 48h) is none
}

test "each post by another counts the wait down by one" (is_theirs: List<Bool>, share: Share) {
  history = is_theirs.map(it => Turn { author_id: if it { "a" } else { "b" }, at: start })
  var recent = followed_by([], history)
  needed = wait_for(recent, "a", share, start)?.posts_needed else 0
  for left in reverse 1..=needed {
    expect wait_for(recent, "a", share, start)?.posts_needed == left
    recent = followed_by(recent, turns("c"))
  }

  expect wait_for(recent, "a", share, start) is none
}
