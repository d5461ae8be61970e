// How every screen gives the two ends of a wait.

pub fn more_posts(count: Int) -> Text { "{count.with_noun("more post", "more posts")} from others" }

// The time is shown without its seconds, and mustn't be one at which they'd still be refused.
pub fn next_whole_minute(at: Moment) -> Moment { Moment.epoch() + 1m * at.ms().ceil_div(60_000) }

expect next_whole_minute(Moment.epoch() + 61s) == Moment.epoch() + 2m
expect next_whole_minute(Moment.epoch() + 2m) == Moment.epoch() + 2m
