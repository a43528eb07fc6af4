fn zsk(name: Str, activate: Time?, inactive: Time? = none) -> Key {
  times = Times { publish: 0, activate, inactive, delete: inactive }
  Key {
    name,
    zone: "example.com.",
    flags: 256,
    algorithm: 13,
    tag: 0,
    ttl: none,
    created: 0,
    times,
  }
}

// At time 100.
fn withdrawn(keys: [Key]) -> List<Text> { plan(keys, 100).changes.map(change => change.key.name) }

test "a key that nothing takes over from loses its last two times, and is reported" {
  key = zsk("a", 5, 101)
  expect plan([key, zsk("spare", none)], 100) == Plan {
    changes: [Change { key, times: Times { publish: 0, activate: 5 } }],
    notices: [:retirement_withdrawn("a")],
  }
}

test "a retirement stands if another key is signing at that very second" {
  key = zsk("a", 0, 500)
  expect withdrawn([key, zsk("b", each(0, 500))]) == []
  expect withdrawn([key, zsk("b", 501)]) == ["a"]
  expect withdrawn([key, zsk("b", 0, 501)]) == ["b"]
  expect withdrawn([key, zsk("b", 0, 500)]) == ["a", "b"]
}

test "each key is judged by the times as they were read" {
  expect withdrawn([zsk("a", 0, 500), zsk("b", 600, 700)]) == ["a", "b"]
}

test "only a zone-signing key of the same zone and algorithm can take over" {
  key = zsk("a", 0, 500)
  next = zsk("b", 500)
  other = each(
    Key { ..next, flags: 257 },
    Key { ..next, flags: 384 },
    Key { ..next, algorithm: 8 },
    Key { ..next, zone: "example.org." },
  )

  expect withdrawn([key, other]) == ["a"]
  expect withdrawn([key, Key { ..next, zone: "EXAMPLE.com." }]) == []
}

test "the past, key-signing keys and algorithms that aren't signing are left alone" {
  expect withdrawn([zsk("a", 0, 90), zsk("b", 100)]) == []
  expect withdrawn([zsk("a", 0, 100), zsk("b", 101, 500)]) == []
  key_signing = Key { ..zsk("c", 0, 500), flags: 257 }
  expect withdrawn([key_signing, zsk("b", 101, 400)]) == []
  expect withdrawn([key_signing, zsk("a", 0), Key { ..zsk("b", 101, 500), algorithm: 8 }]) == []
}
