// How a length of time is written, on the page and in the log.

// As in "2h 05m". A part of a minute is dropped.
pub fn in_words(length: Duration) -> Text {
  minutes = length.abs() / 1m
  if minutes < 60 { return "{minutes}m" }
  if minutes % 60 == 0 {
    "{minutes / 60}h"
  } else {
    "{minutes / 60}h {(minutes % 60).zero_pad(2)}m"
  }
}

// Says how a moment compares with the reopening. It rounds against the team, so that time to spare
// is never overstated, and a miss by seconds doesn't read as "0m".
pub fn against_reopening(at: Moment, reopens_at: Moment) -> Text {
  if at > reopens_at {
    return "{in_words((at - reopens_at).round_up(1m))} after reopening"
  }

  if reopens_at - at < 1m {
    "just in time for reopening"
  } else {
    "{in_words(reopens_at - at)} before reopening"
  }
}

// As in "2:05:09".
pub fn countdown(length: Duration) -> Text {
  seconds = length.abs() / 1s
  "{seconds / 3_600}:{(seconds / 60 % 60).zero_pad(2)}:{(seconds % 60).zero_pad(2)}"
}

expect [59s, 59m, 60m, 125m, 50h].map(in_words) == ["0m", "59m", "1h", "2h 05m", "50h"]
expect against_reopening(Moment.epoch() + 1s, Moment.epoch()) == "1m after reopening"
expect against_reopening(Moment.epoch(), Moment.epoch()) == "just in time for reopening"
expect against_reopening(Moment.epoch() - 119s, Moment.epoch()) == "1m before reopening"
expect countdown(26h + 5m + 9s) == "26:05:09"
