// Where a moment falls along a timeline.
import locale
import ../../share/forecast { Slot }

pub data Scale { from: Moment, to: Moment }

// This takes in every slot and the reopening, and an eighth more, to show what overshoots.
pub fn Scale.fitting(slots: [Slot], reopens_at: Moment) -> Scale {
  from = min(slots.map(slot => slot.starts_at).min() else reopens_at, reopens_at - 1m)
  last = max(slots.map(slot => slot.ends_at).max() else reopens_at, reopens_at)
  Scale { from, to: last + (last - from) / 8 }
}

pub fn Scale.has(self, at: Moment) -> Bool { @from <= at <= @to }

pub fn Scale.percent(self, at: Moment) -> F64 { @width(@from, at) }

// What's off the scale is cut off. The percentage is rounded, so that a bar seldom has to be
// redrawn.
pub fn Scale.width(self, from: Moment, to: Moment) -> F64 {
  shown = max(0s, min(to, @to) - max(from, @from))
  (shown.float_seconds() / (@to - @from).float_seconds() * 1_000.0).round() / 10.0
}

// More than this wouldn't fit on a phone.
const most_ticks = 6

// The time between ticks. Under a day, it divides one, so that every midnight gets a tick.
pub fn Scale.tick_length(self) -> Duration {
  least = (@to - @from) / most_ticks
  [5m, 15m, 30m, 1h, 2h, 3h, 6h, 12h].first_where(length => length >= least)
    else least.round_up(24h)
}

// Round times by the reader's clock.
pub fn Scale.ticks(self) -> List<Moment> {
  (length, offset) = (@tick_length(), offset_at(@from))
  first = (@from + offset).round_up(min(length, 24h)) - offset
  evenly = List.filled_by(most_ticks + 1, i => first + length * i)

  // When the clocks change, hourly ticks stay round by themselves, and wider ones have to follow.
  evenly
    .map(at => if length > 1h { at + offset - offset_at(at) } else { at })
    .filter(at => @has(at))
}

fn offset_at(at: Moment) -> Duration { locale.utc_offset(at) else 0s }
