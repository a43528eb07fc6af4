const sample = `
  {
    "method": "pre-publication", "lifetime": "30d",
    "propagation_delay": "1h", "max_ttl": "1d", "signing_delay": "2d"
  }
  `

test "a policy is read in seconds" {
  policy = parse(sample)
  expect policy == Policy {
    method: :pre_publication,
    lifetime: 2_592_000,
    propagation_delay: 3600,
    max_ttl: 86_400,
    signing_delay: 172_800,
  }

  expect policy.publication_interval() == 90_000 and policy.retire_interval() == 262_800
  expect parse(sample.replace("pre-publication", "double-signature")).method == :double_signature
}

test "a length of time adds up its units" {
  expect parse_seconds("0s") == 0
  expect parse_seconds("1w2d3h4m5s") == 788_645
  expect parse_seconds("{last_time}s") == last_time
}

test "a length of time is whole, has units, and fits in a key file" {
  expect parse_seconds(each("", "90", "1h30", "d", "1.5s", "500ms", "-1s", "1 h", "1y", "1é"))
    is none
  expect parse_seconds(each("{last_time}s1s", "{last_time}w", "99999999999999999999999s")) is none
}

test "a policy with a mistake is refused" {
  expect parse(sample.replace("pre-publication", "double-ds")) fails :bad_method
  expect parse(sample.replace("1d", "soon")) fails BadPolicy.bad_duration("max_ttl")
  expect parse(sample.replace(`"max_ttl": "1d",`, "")) fails :unreadable(_)
  expect parse(sample.replace(`"method"`, `"ttl": "9d", "method"`)) fails :unreadable(_)
}

test "a key has to live longer than it takes to take over" {
  expect parse(sample.replace("30d", "3d1h")) fails :short_lifetime
  expect parse(sample.replace("30d", "3d1h1s")).lifetime == 262_801
}
