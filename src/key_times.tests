test "times may tie, and the later ones may be missing" {
  expect Times {}.is_in_order()
  expect Times { publish: 0, activate: 0 }.is_in_order()
  expect Times {
    publish: 1,
    activate: 2,
    inactive: last_key_time,
    delete: last_key_time,
  }.is_in_order()
}

test "no event comes before the previous one, or without it" {
  expect not Times { publish: 2, activate: 1 }.is_in_order()
  expect not Times { publish: 1, activate: 3, inactive: 2 }.is_in_order()
  expect not Times { publish: 1, activate: 2, inactive: 4, delete: 3 }.is_in_order()
  expect not Times { activate: 1 }.is_in_order()
  expect not Times { publish: 1, activate: 2, delete: last_key_time }.is_in_order()
}

test "each stage begins at the second of its event" {
  times = Times { publish: 10, activate: 20, inactive: 30, delete: 40 }
  expect times.stage(9) == :scheduled
  expect times.stage(10) == :published and times.stage(19) == :published
  expect times.stage(20) == :signing and times.stage(29) == :signing
  expect times.stage(30) == :retired and times.stage(39) == :retired
  expect times.stage(40) == :removed
  expect Times {}.stage(last_time) == :spare
}

expect format(0) == "1970-01-01T00:00:00Z"
expect format(last_time) == "9999-12-31T23:59:59Z"
expect format(last_key_time) == "2106-02-07T06:28:15Z"
