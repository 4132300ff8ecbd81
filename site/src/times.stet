// How the screens write a time, in the reader's own time zone.
import locale

// Such as "Tue, Mar 2, 3:00 PM".
pub fn day_and_time(at: Moment) -> Text {
  (weekday, day) = (locale.moment_date(at, :short_weekday), locale.moment_date(at, :month_and_day))
  "{weekday}, {day}, {locale.moment_time(at)}"
}
