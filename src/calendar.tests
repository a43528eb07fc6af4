// Dates for the tests of `weekdays_only`.
import time
import ./timing { Time }

pub const hour = 3600

// An hour of a day in January 2027, whose weekends begin on the 2nd, 9th, 16th, 23rd and 30th.
pub fn jan(date: Int, hours: Int = 12) -> Time { 1_798_761_600 + ((date - 1) * 24 + hours) * hour }

expect timing.format(jan(9, 10)) == "2027-01-09T10:00:00Z"

pub fn is_weekend(at: Int) -> Bool { time.date(Moment.from_seconds(at)).weekday() > 5 }
