// Moves times off the weekend, if the policy has `weekdays_only`. Days are in UTC.
import ./policy { Policy }

pub const day = 86_400

// The claims count from Saturday, 3 January 1970, so that they share no arithmetic with the code.
spec fn since_saturday(at: Int) -> Int { (at - 172_800).floor_mod(604_800) }

pub spec fn is_allowed(at: Int, policy: Policy) -> Bool {
  not policy.weekdays_only or since_saturday(at) >= 172_800
}

// The time itself if it's allowed, and otherwise the same time of day on the Friday before.
pub spec fn early(at: Int, policy: Policy) -> Int {
  if is_allowed(at, policy) { return at }
  if since_saturday(at) < 86_400 { at - 86_400 } else { at - 172_800 }
}

// The longest that a weekend can put a time off.
pub spec fn delay(policy: Policy) -> Int {
  if policy.weekdays_only { 172_800 } else { 0 }
}

// It's no later than `needed`, unless a weekend has put it off to Monday.
pub spec fn is_by(at: Int, needed: Int, policy: Policy) -> Bool {
  at <= needed or (at <= needed + delay(policy) and 172_800 <= since_saturday(at) < 259_200)
}

// 1 for a Saturday, 2 for a Sunday, and 0 for a time that needn't move. 1970 began on a Thursday.
fn days_past_friday(at: Int, policy: Policy) -> Int {
  if not policy.weekdays_only { return 0 }
  match at.floor_div(day).floor_mod(7) {
    2 => 1
    3 => 2
    else => 0
  }
}

// A time at the weekend goes to the same time of day on the Friday before.
pub fn back_to_friday(at: Int, policy: Policy) -> Int {
  claim result == early(at, policy) and is_allowed(result, policy)

  at - days_past_friday(at, policy) * day
}

// The time for an event that's wanted at `due`, and mustn't come before `earliest`. If that's at
// the weekend, it goes to Friday, or to Monday if Friday is too soon.
pub fn avoid(due: Int, earliest: Int, policy: Policy) -> Int {
  claim result >= earliest and is_allowed(result, policy)
  claim is_by(result, max(due, earliest), policy)
  claim {
    first_choice = early(max(due, earliest), policy)
    result == if first_choice >= earliest { first_choice } else { first_choice + 259_200 }
  }

  wanted = max(due, earliest)
  friday = back_to_friday(wanted, policy)
  if friday >= earliest { friday } else { friday + 3 * day }
}
