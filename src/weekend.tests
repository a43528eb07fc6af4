import ./calendar { is_weekend, jan }
import ./key_times { Time }
import ./samples { sample }

const no_weekends = Policy { ..sample, weekdays_only: true }
const saturday = jan(9, 0)

test "the weekend is from Saturday's first second through Sunday's last" {
  monday = saturday + 2 * day
  expect avoid(saturday - 1, 0, no_weekends) == saturday - 1
  expect avoid(saturday, 0, no_weekends) == saturday - day
  expect avoid(monday - 1, 0, no_weekends) == saturday - 1
  expect avoid(monday, 0, no_weekends) == monday
}

test "a time goes to Monday once that time on Friday is too soon" {
  due = saturday + each(0, day) + 500
  expect avoid(due, saturday - day + 500, no_weekends) == saturday - day + 500
  expect avoid(due, each(saturday - day + 501, due), no_weekends) == saturday + 2 * day + 500
  expect avoid(each(0, due), due + 7, no_weekends) == saturday + 2 * day + 507
}

test "any time goes to the weekday that the calendar gives" (due: Time, notice: u32) {
  earliest = due - notice % (4 * day)
  var before = Int(due), after = Int(due)
  while is_weekend(before) { before -= day }
  while is_weekend(after) { after += day }
  expect avoid(due, earliest, no_weekends) == if before >= earliest { before } else { after }
  expect avoid(due, earliest, sample) == due
}
