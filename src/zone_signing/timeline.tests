import ../calendar { hour, jan, weekdays }
import ../key_times { last_key_time }
import ../plans { TooLate }
import ../policy { Method }
import ../samples { sample, times }

fn rolled(
  policy: Policy,
  now: Time,
  key: Times = times(0, 0),
  successor: Times = Times {},
) -> (Times, Times) {
  var pair = (key, successor)
  hand_over(edit pair.0, edit pair.1, policy, now)
  pair
}

fn handed_over(method: Method, key: Times, successor: Times, now: Time) -> (Times, Times) {
  rolled(Policy { ..sample, method }, now, key, successor)
}

test "pre-publication follows section 3.2.1" {
  expect handed_over(:pre_publication, times(0, 200), Times {}, 300)
    == (times(0, 200, 1200, 1350), times(1090, 1200))
}

test "double signature follows section 3.2.2" {
  expect handed_over(:double_signature, times(0, 200), Times {}, 300)
    == (times(0, 200, 1200, 1200), times(1050, 1050))
}

test "a rollover that starts late still waits in full" {
  expect handed_over(:pre_publication, times(0, 200), Times {}, 5000)
    == (times(0, 200, 5111, 5261), times(5001, 5111))
  expect handed_over(:double_signature, times(0, 200), Times {}, 5000)
    == (times(0, 200, 5151, 5151), times(5001, 5001))
}

test "a standby key that's in every cache can take over at once" {
  expect handed_over(:pre_publication, times(0, 200), times(0, none), 5000)
    == (times(0, 200, 5001, 5151), times(0, 5001))
}

test "a retire time that the operator set is met if it's safe, and otherwise postponed" {
  expect handed_over(:pre_publication, times(0, 200, 600), Times {}, 300)
    == (times(0, 200, 600, 750), times(490, 600))
  expect handed_over(:pre_publication, times(0, 200, 301, 302), Times {}, 300)
    == (times(0, 200, 411, 561), times(301, 411))
}

test "a successor that was activated too soon signs beside the old key until it has propagated" {
  expect handed_over(:pre_publication, times(0, 200), times(290, 290), 300)
    == (times(0, 200, 400, 550), times(290, 290))
}

test "a schedule is postponed if the waits have grown, and kept if they've shrunk" {
  expect handed_over(:pre_publication, times(0, 200, 1200, 1210), times(1190, 1200), 1195)
    == (times(0, 200, 1300, 1450), times(1190, 1300))
  expect handed_over(:pre_publication, times(0, 200, 1200, 1900), times(500, 1200), 600)
    == (times(0, 200, 1200, 1900), times(500, 1200))
}

test "a rollover has to end by the last time that 32 bits hold" {
  start = last_key_time - 1150
  expect handed_over(:pre_publication, times(0, start), Times {}, start).0.delete == last_key_time
  expect handed_over(:pre_publication, times(0, start + 1), Times {}, start) fails TooLate {}
}

// Iret is three days more than Ipub.
fn slow_signer(end: Time, method: Method = :pre_publication) -> Policy {
  Policy { ..weekdays(end, method), signing_delay: 72 * hour }
}

test "a successor is published on Friday, and the old key still retires as its lifetime ends" {
  expect rolled(slow_signer(jan(18)), jan(4))
    == (times(0, 0, jan(18), jan(22, 14)), times(jan(15, 10), jan(18)))
  expect rolled(slow_signer(jan(21), :double_signature), jan(4))
    == (times(0, 0, jan(21), jan(21)), times(jan(15, 10), jan(15, 10)))
}

test "a key that's due to retire at a weekend goes on Friday, with its waits in full" {
  end = each(jan(16), jan(17))
  expect rolled(slow_signer(end), each(jan(4), jan(14, 10) - 1))
    == (times(0, 0, jan(15), jan(19, 14)), times(jan(14, 10), jan(15)))
  expect rolled(slow_signer(end, :double_signature), each(jan(4), jan(11, 10) - 1))
    == (times(0, 0, jan(15), jan(15)), times(jan(11, 10), jan(11, 10)))
}

test "a key that's due at a weekend goes on Monday if its successor is too late for Friday" {
  expect rolled(slow_signer(each(jan(16), jan(17))), jan(14, 10))
    == (times(0, 0, jan(18), jan(22, 14)), times(jan(15, 10), jan(18)))
  expect rolled(slow_signer(jan(16), :double_signature), jan(11, 10))
    == (times(0, 0, jan(18), jan(18)), times(jan(12, 10), jan(12, 10)))
}

test "a successor that misses its Friday holds the rollover up" {
  expect rolled(slow_signer(jan(18)), jan(15, 10))
    == (times(0, 0, jan(19), jan(25, 14)), times(jan(18, 10), jan(19)))
  expect rolled(slow_signer(jan(4)), jan(16, 10) - 1)
    == (times(0, 0, jan(19), jan(25, 14)), times(jan(18, 10), jan(19)))
}

test "a key is removed on Monday, since Friday would cut its wait short" {
  policy = slow_signer(jan(12))
  expect rolled(policy, jan(4)).0 == times(0, 0, jan(12), jan(18, 14))
  expect wait_to_remove(times(0, 0, jan(12), each(none, jan(14))), jan(12), policy, jan(13))
    == times(0, 0, jan(12), jan(18, 14))
}

test "a time that's postponed to a weekend goes to Monday" {
  policy = slow_signer(jan(15))
  expect rolled(policy, jan(4), times(0, 0, jan(15), jan(19)), times(jan(15, 10), jan(15)))
    == (times(0, 0, jan(18), jan(22, 14)), times(jan(15, 10), jan(18)))
}

test "a weekend's time that's in a file stays, and the new ones keep clear of it" {
  set = (times(0, 0, jan(17), jan(23)), times(jan(16, 10), jan(17)))
  policy = slow_signer(jan(28))
  expect rolled(policy, jan(4), set.0, set.1) == set
  expect rolled(policy, jan(4), successor: set.1) == (times(0, 0, jan(18), jan(22, 14)), set.1)
  expect rolled(policy, jan(4), set.0) == (set.0, times(jan(14, 10), jan(15)))
  expect rolled(slow_signer(jan(28), :double_signature), jan(4), times(0, 0, jan(17)))
    == (times(0, 0, jan(17), jan(18)), times(jan(13, 10), jan(13, 10)))
}

test "a standby key takes over on Friday if it's published in time" {
  policy = slow_signer(jan(16))
  expect rolled(policy, jan(15, 11), successor: times(jan(14, 10), none)).1.activate == jan(15)
  expect rolled(policy, jan(4), successor: times(jan(14, 11), none)).1.activate == jan(18)

  double = slow_signer(jan(16), :double_signature)
  expect rolled(double, jan(4), successor: times(jan(11, 10), none)).0.inactive == jan(15)
  expect rolled(double, jan(4), successor: times(jan(11, 11), none))
    == (times(0, 0, jan(18), jan(18)), times(jan(11, 11), jan(12, 10)))
}

// The last time that 32 bits hold is on a Sunday.
test "no time goes to a Monday that's too late" {
  policy = slow_signer(last_key_time + 1, :double_signature)
  friday = last_key_time + 1 - 48 * hour
  expect rolled(policy, 0).0.delete == friday
  expect rolled(policy, friday - 98 * hour) fails TooLate {}
}
