const sample = `
  {
    "method": "pre-publication", "lifetime": "30d",
    "propagation_delay": "1h", "max_ttl": "1d", "signing_delay": "2d"
  }
  `

test "a policy is read in seconds" {
  policy = parse(sample)
  expect policy == Policy {
    method: :pre_publication,
    lifetime: 2_592_000,
    propagation_delay: 3600,
    max_ttl: 86_400,
    signing_delay: 172_800,
  }

  expect policy.publication_interval() == 90_000 and policy.retire_interval() == 262_800
  expect parse(sample.replace("pre-publication", "double-signature")).method == :double_signature
}

test "a length of time adds up its units" {
  expect parse_seconds("0s") == 0
  expect parse_seconds("1w2d3h4m5s") == 788_645
  expect parse_seconds("{last_time}s") == last_time
}

test "a length of time is whole, has units, and fits in a key file" {
  expect parse_seconds(each("", "90", "1h30", "d", "1.5s", "500ms", "-1s", "1 h", "1y", "1é"))
    is none
  expect parse_seconds(each("{last_time}s1s", "{last_time}w", "99999999999999999999999s")) is none
}

test "a policy with a mistake is refused" {
  expect parse(sample.replace("pre-publication", "double-ds")) fails :bad_method
  expect parse(sample.replace("1d", "soon")) fails BadPolicy.bad_duration("max_ttl")
  expect parse(sample.replace(`"max_ttl": "1d",`, "")) fails :unreadable(_)
  expect parse(sample.replace(`"method"`, `"ttl": "9d", "method"`)) fails :unreadable(_)
}

test "a key has to live longer than it takes to take over" {
  expect parse(sample.replace("30d", "3d1h")) fails :short_lifetime
  expect parse(sample.replace("30d", "3d1h1s")).lifetime == 262_801
}

fn parse_weekdays_only(value: Str) -> Policy {
  parse(sample.replace(`"method"`, `"weekdays_only": ` + value + `, "method"`))
}

test "weekdays_only is true or false, and false if it's left out" {
  expect parse_weekdays_only("true") == Policy { ..parse(sample), weekdays_only: true }
  expect parse_weekdays_only("false") == parse(sample) and not parse(sample).weekdays_only
  expect parse_weekdays_only(
    each("null", `"yes"`, `"true"`, "0", "1", "[]", `{}`)
  ) fails :unreadable(_)
}

const ksk_sample = `{"lifetime": "365d", "parent_delay": "2h", "ds_ttl": "12h"}`

fn parse_with(ksk: Str) -> Policy {
  parse(sample.replace(`"method"`, `"ksk": ` + ksk + `, "method"`))
}

test "a policy may have a part for key-signing keys" {
  ksk = KskPolicy { lifetime: 31_536_000, parent_delay: 7200, ds_ttl: 43_200 }
  expect parse_with(ksk_sample) == Policy { ..parse(sample), ksk }
  expect parse(sample).ksk is none and ksk.ds_interval() == 50_400
}

test "ksk needs its three fields, and may have no other" {
  field = each(`"lifetime": "365d",`, `"parent_delay": "2h",`, `, "ds_ttl": "12h"`)
  expect parse_with(ksk_sample.replace(field, "")) fails :unreadable(_)
  expect parse_with(ksk_sample.replace(`"12h"`, `"12h", "ttl": "1d"`)) fails :unreadable(_)
  expect parse_with(each("null", `{}`, "true")) fails :unreadable(_)
  expect parse_with(ksk_sample.replace("12h", "12")) fails BadPolicy.bad_duration("ksk.ds_ttl")
}

test "a key-signing key has to live longer than both Iret and Ipub + Ids" {
  expect parse_with(ksk_sample.replace("365d", "3d1h")) fails :short_ksk_lifetime(262_800)
  expect parse_with(ksk_sample.replace("365d", "3d1h1s")).ksk?.lifetime == 262_801

  slow_parent = ksk_sample.replace("12h", "2d")
  expect parse_with(slow_parent.replace("365d", "3d3h")) fails :short_ksk_lifetime(270_000)
  expect parse_with(slow_parent.replace("365d", "3d3h1s")).ksk?.lifetime == 270_001
}
