// How times are put into words. Every time is in UTC, as a ship's log is.
import time

// As in "1 Mar 2027".
pub fn day(at: Moment) -> Text {
  date = time.date(at)
  "{date.day} {time.month_names[date.month - 1].first_bytes(3)} {date.year}"
}

// As in "1 Mar 2027, 09:05 UTC".
pub fn day_and_time(at: Moment) -> Text {
  clock = time.time_of_day(at)
  "{day(at)}, {Int(clock.hour).zero_pad(2)}:{Int(clock.minute).zero_pad(2)} UTC"
}
