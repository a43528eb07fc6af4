import ./calendar { is_weekend, jan }
import ./key_times { Time }

const weekdays = Policy {
  method: :pre_publication,
  lifetime: 1000,
  propagation_delay: 10,
  max_ttl: 100,
  signing_delay: 40,
  weekdays_only: true,
}

const saturday = jan(9, 0)

test "the weekend is from Saturday's first second through Sunday's last" {
  monday = saturday + 2 * day
  expect avoid(saturday - 1, 0, weekdays) == saturday - 1
  expect avoid(saturday, 0, weekdays) == saturday - day
  expect avoid(monday - 1, 0, weekdays) == saturday - 1
  expect avoid(monday, 0, weekdays) == monday
}

test "a time goes to Monday once that time on Friday is too soon" {
  due = saturday + each(0, day) + 500
  expect avoid(due, saturday - day + 500, weekdays) == saturday - day + 500
  expect avoid(due, each(saturday - day + 501, due), weekdays) == saturday + 2 * day + 500
  expect avoid(each(0, due), due + 7, weekdays) == saturday + 2 * day + 507
}

test "it agrees with the calendar" (due: Time, notice: u32) {
  earliest = due - notice % (4 * day)
  var before = Int(due), after = Int(due)
  while is_weekend(before) { before -= day }
  while is_weekend(after) { after += day }
  expect avoid(due, earliest, weekdays) == if before >= earliest { before } else { after }
  expect avoid(due, earliest, Policy { ..weekdays, weekdays_only: false }) == due
}
