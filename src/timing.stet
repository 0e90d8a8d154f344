// When a send, a report or a restart happened. Contact is rare, so it's often recorded later.
import calls
import time
import ../share/refusals

pub data Minute { day: time.Date, clock: time.TimeOfDay }  // in UTC

// A time that's long ago is often a slip, so it's only taken if it's the one that's `agreed` to.
pub data TypedTime { day: time.Date, clock: time.TimeOfDay, agreed: Minute? = none }

pub type When = now | earlier(TypedTime)

const days_without_question = 30

// A typed time can come out as now, so `at` alone doesn't say whether it was typed.
pub data Happened { at: Moment, is_typed: Bool }

pub fn exactly(now: Moment) -> Happened { Happened { at: now, is_typed: false } }

// A typed time only gives the minute. A report is put at its start and a send at its end, so if
// both are in the same minute, the report can't confirm a setting that the send may have changed.
pub fn of_report(when: When, now: Moment) -> Happened {
  claim if succeeds {
    result.at <= now and result.is_typed == (when is :earlier(_))
  }

  claim match when {
    :now => succeeds and result.at == now
    :earlier(minute) => if start_of(minute) > now.micros() or may_be_a_slip(when, now) {
      fails
    } else {
      succeeds and result.at.micros() == start_of(minute)
    }
  }

  :earlier(minute) = when else return exactly(now)
  start = minute.day.start_of_day() + 1h * minute.clock.hour + 1m * minute.clock.minute
  if start > now {
    fail calls.invalid("That time is in the future. Enter it in UTC, and not in local time.")
  }

  is_agreed = minute.agreed == Minute { day: minute.day, clock: minute.clock }
  if now - start > 24h * days_without_question and not is_agreed {
    fail calls.invalid("That time is {(now - start) / 24h} days ago.").with_code(refusals.long_ago)
  }

  Happened { at: start, is_typed: true }
}

pub fn of_send(when: When, now: Moment) -> Happened {
  claim if succeeds {
    result.at <= now and result.is_typed == (when is :earlier(_))
  }

  claim match when {
    :now => succeeds and result.at == now
    :earlier(minute) => if start_of(minute) > now.micros() or may_be_a_slip(when, now) {
      fails
    } else {
      succeeds and result.at.micros() == min(start_of(minute) + 59_999_000, now.micros())
    }
  }

  earliest = of_report(when, now)
  Happened { ..earliest, at: min(earliest.at + (1m - 1ms), now) }
}

// It was typed, is more than 30 days ago, and isn't a time that the operator has agreed to.
pub spec fn may_be_a_slip(when: When, now: Moment) -> Bool {
  when is :earlier(typed)
    and now.micros() - start_of(typed) > 30 * 86_400_000_000
    and not (typed.agreed?.day == typed.day and typed.agreed?.clock == typed.clock)
}

// In microseconds since 1970.
spec fn start_of(minute: TypedTime) -> Int {
  minute.day.start_of_day().micros() + (minute.clock.hour * 60 + minute.clock.minute) * 60_000_000
}
