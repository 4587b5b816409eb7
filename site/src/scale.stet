// Where a moment falls along a timeline.
import ../../share/forecast { Slot }

pub data Scale { from: Moment, to: Moment }

// This takes in every slot and the reopening, and an eighth more, to show what overshoots.
pub fn Scale.fitting(slots: [Slot], reopens_at: Moment) -> Scale {
  from = min(slots.first()?.starts_at else reopens_at, reopens_at - 1m)
  last = max(slots.last()?.ends_at else reopens_at, reopens_at)
  Scale { from, to: last + (last - from) / 8 }
}

pub fn Scale.percent(self, at: Moment) -> F64 { @width(@from, at) }

// What's off the scale is cut off. The percentage is rounded, so that a bar seldom has to be
// redrawn.
pub fn Scale.width(self, from: Moment, to: Moment) -> F64 {
  shown = max(0s, min(to, @to) - max(from, @from))
  (shown.float_seconds() / (@to - @from).float_seconds() * 1_000.0).round() / 10.0
}
