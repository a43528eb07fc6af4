import ./samples { ksk, sample, sample_ksk, times, zsk }

test "a key of another zone refuses the zone, whatever its kind" {
  stray = Key { ..each(zsk("b"), ksk("b", times(0, 0))), zone: "example.org." }
  expect check_keys([zsk("a", times(0, 0)), stray], sample, 100) fails :mixed_zones(
    "example.com.",
    "example.org.",
  )
}

test "a zone's name may be in any case, and a TTL may be as large as max_ttl" {
  signing = zsk("a", times(0, 0))
  expect check_keys(
    [signing, Key { ..zsk("b"), zone: "EXAMPLE.com.", ttl: 100 }],
    sample,
    100,
  ) succeeds
  expect check_keys([signing, Key { ..zsk("b"), ttl: 101 }], sample, 100) fails :ttl_above_policy(
    "b",
    101,
  )
}

test "a combined key's TTL counts" {
  combined = Key { ..ksk("a", times(0, 0)), ttl: 101 }
  expect check_keys([combined], Policy { ..sample, ksk: sample_ksk }, 100) fails :ttl_above_policy(
    "a",
    101,
  )
}

test "any key's TTL counts until that key is removed" {
  long_lived = Key { ..zsk("b", times(0, 0, 50, 100)), flags: each(256, 257, 384), ttl: 101 }
  keys = [zsk("a", times(0, 0)), Key { ..long_lived, algorithm: each(8, 13) }]
  expect check_keys(keys, sample, each(10, 99)) fails :ttl_above_policy("b", 101)
  expect check_keys(keys, sample, 100) succeeds
}
