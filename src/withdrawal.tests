import ./samples { ksk, times, zsk }

// The times of a key that's published from 0, and is removed as it retires.
fn signs(start: Time, end: Time? = none) -> Times { times(0, start, end, end) }

// At time 100.
fn withdrawn(keys: [Key], rolls_key_signing: Bool = false) -> List<Text> {
  plan(keys, rolls_key_signing, 100).changes.map(change => change.key.name)
}

test "a key that nothing takes over from loses its last two times, and is reported" {
  key = zsk("a", signs(5, 101))
  expect plan([key, zsk("spare", times(0, none))], false, 100) == Plan {
    changes: [Change { key, times: Times { publish: 0, activate: 5 } }],
    notices: [:retirement_withdrawn("a")],
  }
}

test "a retirement stands if another key is signing at that very second" {
  key = zsk("a", signs(0, 500))
  expect withdrawn([key, zsk("b", signs(each(0, 500)))]) == []
  expect withdrawn([key, zsk("b", signs(501))]) == ["a"]
  expect withdrawn([key, zsk("b", signs(0, 501))]) == ["b"]
  expect withdrawn([key, zsk("b", signs(0, 500))]) == ["a", "b"]
}

test "each key is judged by the times as they were read" {
  expect withdrawn([zsk("a", signs(0, 500)), zsk("b", signs(600, 700))]) == ["a", "b"]
}

test "only a zone-signing key of the same zone and algorithm can take over" {
  key = zsk("a", signs(0, 500))
  next = zsk("b", signs(500))
  other = each(
    Key { ..next, flags: 257 },
    Key { ..next, flags: 384 },
    Key { ..next, algorithm: 8 },
    Key { ..next, zone: "example.org." },
  )

  expect withdrawn([key, other]) == ["a"]
  expect withdrawn([key, Key { ..next, zone: "EXAMPLE.com." }]) == []
}

test "the past, algorithms that aren't signing, and key-signing keys without ksk are left alone" {
  expect withdrawn([zsk("a", signs(0, 90)), zsk("b", signs(100))]) == []
  expect withdrawn([zsk("a", signs(0, 100)), zsk("b", signs(101, 500))]) == []
  key_signing = ksk("c", signs(0, 500))
  expect withdrawn([key_signing, zsk("b", signs(101, 400))]) == []
  expect withdrawn([
    key_signing,
    zsk("a", signs(0)),
    Key { ..zsk("b", signs(101, 500)), algorithm: 8 },
  ]) == []
}

test "with ksk, only a confirmed key-signing key can take over from one" {
  key = ksk("a", signs(0, 500))
  next = ksk("b", signs(500), ds: 100)
  expect withdrawn([key, next], true) == []

  other = each(
    ksk("b", signs(0)),
    ksk("b", signs(0), ds: 101),
    ksk("b", signs(501), ds: 100),
    Key { ..next, flags: 256 },
    Key { ..next, algorithm: 8 },
    Key { ..next, zone: "example.org." },
  )

  expect withdrawn([key, other], true) == ["a"]
}

test "with ksk, only a key that's later in the line can take over from a key-signing key" {
  expect withdrawn([ksk("a", signs(0), ds: each(5, 90)), ksk("b", signs(10, 500), ds: 50)], true)
    == ["b"]
  expect withdrawn([ksk("a", signs(0, 600), ds: 5), ksk("b", signs(10, 500), ds: 50)], true)
    == ["a", "b"]

  // Keys that started together go by when they were confirmed, and then by name.
  expect withdrawn([ksk("a", signs(0), ds: each(49, 50)), ksk("b", signs(0, 500), ds: 50)], true)
    == ["b"]
  expect withdrawn(
    [ksk("a", signs(0), ds: 51), ksk("b", signs(0, 500), ds: each(none, 50, 101))],
    true,
  ) == []
  expect withdrawn([ksk("a", signs(0, 500), ds: 50), ksk("b", signs(0), ds: 50)], true) == []
}

test "with ksk, neither kind of key counts for the other" {
  expect withdrawn([zsk("a", signs(0, 500)), ksk("b", signs(0), ds: 0)], true) == ["a"]
  expect withdrawn([zsk("a", signs(0)), ksk("b", signs(101, 500))], true) == []
  expect withdrawn([ksk("a", signs(0)), zsk("b", signs(101, 500))], true) == []
}
