// Ipub is 110, and Iret is 150.
const sample = Policy {
  method: :pre_publication,
  lifetime: 1000,
  propagation_delay: 10,
  max_ttl: 100,
  signing_delay: 40,
}

fn times(publish: Time?, activate: Time?, inactive: Time? = none, delete: Time? = none) -> Times {
  Times { publish, activate, inactive, delete }
}

fn zsk(name: Str, times: Times = Times {}) -> Key {
  Key { name, zone: "example.com.", flags: 256, algorithm: 13, ttl: none, created: 0, times }
}

fn changes(keys: [Key], now: Time) -> List<(Text, Times)> {
  plan(keys, sample, now).changes.map(change => (change.key.name, change.times))
}

test "the successor is saved before the old key's retirement, and only one spare is used" {
  expect changes([zsk("a", times(0, 0)), zsk("b"), zsk("c")], 100)
    == [("b", times(890, 1000)), ("a", times(0, 0, 1000, 1150))]
  expect changes([zsk("a", times(0, 0, 1000, 1150)), zsk("b", times(890, 1000)), zsk("c")], 999)
    == []
}

test "a postponed retirement is saved before the successor's postponed start" {
  expect changes([zsk("b", times(990, 1000)), zsk("a", times(0, 0, 1000, 1150))], 100)
    == [("a", times(0, 0, 1100, 1250)), ("b", times(990, 1100))]
}

test "a published standby key is chosen first, and then the oldest spare" {
  keys = [zsk("a", times(0, 0)), Key { ..zsk("b"), created: 9 }, zsk("c"), zsk("d", times(5, none))]
  expect changes(keys, 100)[0] == ("d", times(5, 1000))
  expect changes(keys[..3], 100)[0].0 == "c"
}

test "a key-signing key, or a key of another algorithm, is no successor" {
  other = each(Key { ..zsk("b"), flags: 257 }, Key { ..zsk("b"), algorithm: 8 })
  expect plan([zsk("a", times(0, 0)), other], sample, 100)
    == Plan { notices: [:needs_spare("a", 890)] }
}

test "each algorithm has its own rollover" {
  rsa = [Key { ..zsk("c", times(0, 50)), algorithm: 8 }, Key { ..zsk("d"), algorithm: 8 }]
  expect changes([zsk("a", times(0, 0)), zsk("b"), rsa[0], rsa[1]], 100) == [
    ("b", times(890, 1000)),
    ("a", times(0, 0, 1000, 1150)),
    ("d", times(940, 1050)),
    ("c", times(0, 50, 1050, 1200)),
  ]
}

test "a newer key that was abandoned is no successor" {
  expect changes([zsk("a", times(0, 0)), zsk("b", times(200, 300, 310, 320))], 400) == []
}

test "with no spare, the key goes on signing and the operator is told" {
  expect plan([zsk("a", times(0, 0))], sample, 889) == Plan { notices: [:needs_spare("a", 890)] }
  expect plan([zsk("a", times(0, 0))], sample, 890) == Plan { notices: [:overdue("a")] }

  doomed = zsk("a", times(0, 0, 500, 600))
  expect plan([doomed], sample, 100) == Plan {
    changes: [Change { key: doomed, times: times(0, 0) }],
    notices: [:retirement_withdrawn("a")],
  }
}

test "a retired key stays until its signatures have gone" {
  expect changes([zsk("a", times(0, 0, 500, each(none, 510))), zsk("b", times(0, 500))], 505)
    == [("a", times(0, 0, 500, 650))]

  // Nothing signed from 500 to 520, so the old signatures weren't being replaced.
  expect changes([zsk("a", times(0, 0, 500, 650)), zsk("b", times(0, 520))], 530)
    == [("a", times(0, 0, 500, 670))]
}

test "a key that someone retired too early is reported" {
  retired = zsk("a", times(0, 0, 500, 650))
  expect plan([retired, zsk("b", times(391, 500))], sample, 500).notices.has(:retired_early("a"))
  expect plan([retired, zsk("b", times(390, 500))], sample, 500).notices.size == 1
}

test "keys that can't be rolled safely are refused" {
  signing = zsk("a", times(0, 0))
  expect plan([], sample, 100) fails :no_signer
  expect plan([zsk("b"), Key { ..signing, flags: 257 }], sample, 100) fails :no_signer
  expect plan([signing, Key { ..zsk("b"), zone: "example.org." }], sample, 100) fails :mixed_zones(
    _, _,
  )
  expect plan([signing, Key { ..zsk("b"), ttl: 101 }], sample, 100) fails :ttl_above_policy(_, 101)
  expect changes([signing, Key { ..zsk("b"), zone: "EXAMPLE.com.", ttl: 100 }], 100).size == 2
}
