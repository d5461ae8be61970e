// How long someone has to wait, for a refusal to tell them. The server doesn't know a member's time
// zone, so it gives a length of time and not a time of day.

// The daily limits start again at midnight UTC.
pub fn until_midnight(now: Moment) -> Duration {
  24h - Duration.from_ms(now.ms().floor_mod(24h.ms()))
}

// This rounds up to the minute, so that it's always enough.
pub fn in_words(left: Duration) -> Text {
  total = left.ms().ceil_div(60_000)
  hours = (total / 60).with_noun("hour", "hours")
  minutes = (total % 60).with_noun("minute", "minutes")
  if total < 60 { minutes } else if total % 60 == 0 { hours } else { "{hours} and {minutes}" }
}

expect in_words(1ms) == "1 minute"
expect in_words(61m + 1s) == "1 hour and 2 minutes"
expect in_words(24h - 1s) == "24 hours"
