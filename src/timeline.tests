import ./policy { Method }
import ./timing { last_key_time }

// Ipub is 110, and Iret is 150.
fn sample(method: Method) -> Policy {
  Policy { method, lifetime: 1000, propagation_delay: 10, max_ttl: 100, signing_delay: 40 }
}

fn times(publish: Time?, activate: Time?, inactive: Time? = none, delete: Time? = none) -> Times {
  Times { publish, activate, inactive, delete }
}

fn handed_over(method: Method, key: Times, successor: Times, now: Time) -> (Times, Times) {
  var pair = (key, successor)
  hand_over(edit pair.0, edit pair.1, sample(method), now)
  pair
}

test "pre-publication follows section 3.2.1" {
  expect handed_over(:pre_publication, times(0, 200), Times {}, 300)
    == (times(0, 200, 1200, 1350), times(1090, 1200))
}

test "double signature follows section 3.2.2" {
  expect handed_over(:double_signature, times(0, 200), Times {}, 300)
    == (times(0, 200, 1200, 1200), times(1050, 1050))
}

test "a rollover that starts late still waits in full" {
  expect handed_over(:pre_publication, times(0, 200), Times {}, 5000)
    == (times(0, 200, 5111, 5261), times(5001, 5111))
  expect handed_over(:double_signature, times(0, 200), Times {}, 5000)
    == (times(0, 200, 5151, 5151), times(5001, 5001))
}

test "a standby key that's in every cache can take over at once" {
  expect handed_over(:pre_publication, times(0, 200), times(0, none), 5000)
    == (times(0, 200, 5001, 5151), times(0, 5001))
}

test "a retire time that the operator set is met if it's safe, and otherwise postponed" {
  expect handed_over(:pre_publication, times(0, 200, 600), Times {}, 300)
    == (times(0, 200, 600, 750), times(490, 600))
  expect handed_over(:pre_publication, times(0, 200, 301, 302), Times {}, 300)
    == (times(0, 200, 411, 561), times(301, 411))
}

test "a successor that was activated too soon signs beside the old key until it has propagated" {
  expect handed_over(:pre_publication, times(0, 200), times(290, 290), 300)
    == (times(0, 200, 400, 550), times(290, 290))
}

test "a schedule is postponed if the waits have grown, and kept if they've shrunk" {
  expect handed_over(:pre_publication, times(0, 200, 1200, 1210), times(1190, 1200), 1195)
    == (times(0, 200, 1300, 1450), times(1190, 1300))
  expect handed_over(:pre_publication, times(0, 200, 1200, 1900), times(500, 1200), 600)
    == (times(0, 200, 1200, 1900), times(500, 1200))
}

test "a rollover has to end by the last time that 32 bits hold" {
  start = last_key_time - 1150
  expect handed_over(:pre_publication, times(0, start), Times {}, start).0.delete == last_key_time
  expect handed_over(:pre_publication, times(0, start + 1), Times {}, start) fails TooLate {}
}
