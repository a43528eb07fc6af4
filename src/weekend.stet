// Moves times off the weekend, if the policy has `weekdays_only`. Days are in UTC.
import ./policy { Policy }

pub const day = 86_400

// 1 for a Saturday, 2 for a Sunday, and 0 for a time that needn't move. 1970 began on a Thursday.
fn days_past_friday(at: Int, policy: Policy) -> Int {
  if not policy.weekdays_only { return 0 }
  match at.floor_div(day).floor_mod(7) {
    2 => 1
    3 => 2
    else => 0
  }
}

// A time at the weekend goes to the same time of day on the Friday before.
pub fn back_to_friday(at: Int, policy: Policy) -> Int { at - days_past_friday(at, policy) * day }

// The time for an event that's wanted at `due`, and mustn't come before `earliest`. If that's at
// the weekend, it goes to Friday, or to Monday if Friday is too soon.
pub fn avoid(due: Int, earliest: Int, policy: Policy) -> Int {
  wanted = max(due, earliest)
  friday = back_to_friday(wanted, policy)
  if friday >= earliest { friday } else { friday + 3 * day }
}
