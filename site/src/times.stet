// How times are written. They're in the reader's own time zone.
import locale

// As in "Sat, Mar 6, 3:04 PM".
pub fn in_full(at: Moment) -> Text {
  weekday = locale.moment_date(at, :short_weekday)
  "{weekday}, {locale.moment_date(at, :month_and_day)}, {time_of_day(at)}"
}

// As in "Sat 3:04 PM".
pub fn on_day(at: Moment) -> Text { "{locale.moment_date(at, :short_weekday)} {time_of_day(at)}" }

// As in "Sat 3:04 PM – 4:00 PM".
pub fn between(from: Moment, to: Moment) -> Text {
  is_one_day = locale.local_date(from) == locale.local_date(to)
  "{on_day(from)} – {if is_one_day { time_of_day(to) } else { on_day(to) }}"
}

// When the clocks go back, an hour comes twice. A team that took its turning point for the wrong
// one would turn back an hour late, so such a time has its zone, as in "1:30 AM EDT".
pub fn time_of_day(at: Moment) -> Text {
  comes_twice = (locale.utc_offset(at - 1h) else 0s) > (locale.utc_offset(at + 1h) else 0s)
  short = locale.moment_time(at, :short)
  if not comes_twice { return short }

  // The only style that has the zone has the seconds too.
  locale.moment_time(at, :long).replace(locale.moment_time(at, :medium), short)
}
