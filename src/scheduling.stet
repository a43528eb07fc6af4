// The steps that zone_signing.stet and key_signing.stet share: setting a time, finding a spare, and
// noticing a key that retires too early.
import ./key { Key }
import ./key_times { KeyTime, Time, Times, has_passed, or_never }
import ./plans { Notice, TooLate }
import ./policy { Policy, Seconds }
import ./weekend

// Returns a new time for an event that's wanted at `due`, and waits for nothing.
pub fn aim_for(due: Int, policy: Policy, now: Time) -> KeyTime {
  KeyTime.of(weekend.avoid(due, now + 1, policy)) else fail TooLate {}
}

// Returns the time for an event that mustn't come before `earliest`. One that has passed is left
// alone, and one that's already set is only ever postponed, since caches may be relying on it. A
// new one aims for `due`, which unlike `earliest` gives way to a weekend, or else for the soonest.
pub fn settle(
  was: KeyTime?,
  earliest: Int,
  policy: Policy,
  now: Time,
  due: Int? = none,
) -> KeyTime {
  if was is some(set) and (set <= now or set >= earliest) { return set }
  soonest = max(earliest, now + 1)
  KeyTime.of(weekend.avoid(due else soonest, soonest, policy)) else fail TooLate {}
}

// A key is due to retire as its lifetime ends, unless the operator has set a time.
pub fn retirement_due(key: Times, lifetime: Seconds) -> Int {
  if key.inactive is some(set) { set } else { or_never(key.activate) + lifetime }
}

// The spare that would be published first. One with no times only beats a publish time that's after
// `deadline`, which the rollover would have to wait for. Of several like it, the oldest is best.
pub fn best_spare(keys: [Key], deadline: Int) -> Key? {
  keys.filter(key => key.times.activate is none).min_by(key => {
    published = if key.times.publish is some(set) { Int(set) } else { deadline }
    (published, key.times.publish is none, or_never(key.created), key.name[..])
  })
}

// Only one rollover is scheduled ahead, unless the operator has given its key a retire time too.
pub fn needs_successor(times: Times, now: Time) -> Bool {
  has_passed(times.activate, now) or times.inactive is not none
}

// Says what's lacking if the last key in a line needs a successor, which it then didn't get.
pub fn shortage(last: Key, due: Int, policy: Policy, now: Time) -> Notice? {
  if not needs_successor(last.times, now) { return none }
  if last.times.inactive is not none { return :retirement_withdrawn(last.name) }
  if due <= now { return :overdue(last.name) }
  :needs_spare(last.name, Time.of(weekend.avoid(due, now + 1, policy)))
}

// Whether a key retired when no other was both signing and in every cache. The one that took over
// may have retired since, so the keys that sign now can't tell.
pub fn retired_early(key: Times, keys: [Key], policy: Policy) -> Bool {
  retired = key.inactive else return false
  not keys.any(other => {
    other.times.stage(retired) is :signing
      and or_never(other.times.publish) + policy.publication_interval() <= retired
  })
}

// An algorithm's last key has no successor to wait for, as when the operator is dropping it.
pub fn hasty_hand_overs(keys: [Key], policy: Policy, now: Time) -> List<Notice> {
  claim every notice in result { notice is :retired_early(_) | :will_retire_early(_) }

  var notices = List<Notice>()
  scheduled = keys.filter(key => key.times.activate is not none)
  for _, kin in scheduled.group_by(key => key.algorithm) {
    for key in kin {
      if not has_passed(key.times.delete, now)
          and kin.any(other => or_never(other.times.inactive) > or_never(key.times.inactive))
          and retired_early(key.times, kin, policy) {
        has_retired = has_passed(key.times.inactive, now)
        notices.push(
          if has_retired { :retired_early(key.name) } else { :will_retire_early(key.name) }
        )
      }
    }
  }

  notices
}
