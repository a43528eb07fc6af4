// The four times in a key's life.
import time

// The last second of the year 9999, which is the latest time that a key file can hold.
pub const last_time = 253_402_300_799

// Stands for a time that isn't set, and so comes after every time that is.
pub const no_time = last_time + 1

// Whole seconds since 1970, in UTC.
pub type Time = Int where 0 <= it <= last_time

// 2106-02-07T06:28:15Z. A signer that keeps times in 32 bits would wrap any later one.
pub const last_key_time = 4_294_967_295

// A time that a signer acts on. No other can be read from a key's files, or written to them.
pub type KeyTime = Time where it <= last_key_time

pub data Times {
  publish: KeyTime? = none,   // The key joins the zone's DNSKEY records.
  activate: KeyTime? = none,  // It starts signing.
  inactive: KeyTime? = none,  // It retires, and signs nothing more.
  delete: KeyTime? = none,    // It's removed from the zone.
}

pub fn or_never(at: Time?) -> Int {
  claim if at is some(set) { result == set } else { result > last_time }

  if at is some(set) { set } else { no_time }
}

// Other claims use this and the next function, so each has a claim that's worded another way.
pub fn has_passed(at: Time?, now: Time) -> Bool {
  claim result == (at is some(set) and set <= now)

  or_never(at) <= now
}

spec fn follows(at: Time?, previous: Time?) -> Bool {
  if at is some(set) { previous is some(earlier) and 0 <= earlier <= set }
}

// An event that has no time never happens, so the events after it can't have one either.
pub fn Times.is_in_order(self) -> Bool {
  claim result
    == (follows(@activate, @publish)
      and follows(@inactive, @activate)
      and follows(@delete, @inactive))

  0 <= or_never(@publish) <= or_never(@activate) <= or_never(@inactive) <= or_never(@delete)
}

pub type Stage = spare | scheduled | published | signing | retired | removed

pub fn Times.stage(self, now: Time) -> Stage {
  if has_passed(@delete, now) { return :removed }
  if has_passed(@inactive, now) { return :retired }
  if has_passed(@activate, now) { return :signing }
  if has_passed(@publish, now) { return :published }
  if @publish is none { :spare } else { :scheduled }
}

pub fn format(at: Time) -> Text { time.Timestamp.of(Moment.from_seconds(at)).format_fixed(0) }
