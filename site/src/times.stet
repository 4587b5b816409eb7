// How times are written. They're in the reader's own time zone.
import locale

// As in "Sat, Mar 6, 3:04 PM".
pub fn in_full(at: Moment) -> Text {
  weekday = locale.moment_date(at, :short_weekday)
  "{weekday}, {locale.moment_date(at, :month_and_day)}, {locale.moment_time(at)}"
}

// As in "Sat 3:04 PM".
pub fn on_day(at: Moment) -> Text {
  "{locale.moment_date(at, :short_weekday)} {locale.moment_time(at)}"
}

// As in "Sat 3:04 PM – 4:00 PM".
pub fn between(from: Moment, to: Moment) -> Text {
  is_one_day = locale.local_date(from) == locale.local_date(to)
  "{on_day(from)} – {if is_one_day { locale.moment_time(to) } else { on_day(to) }}"
}
