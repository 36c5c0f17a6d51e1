// Shared by the tests of several modules.
import time { Date }

// Returns the date `number` days after 1 January 2026.
pub fn day(number: Int) -> Date {
  Date { year: 2026, month: 1, day: 1 }.plus_days(number) else panic("a test's day is a date")
}
