fn fits(name: Str, zone: Str, algorithm: u8 = 13) -> Bool {
  key = Key {
    name,
    zone,
    flags: 256,
    algorithm,
    tag: 1234,
    ttl: none,
    created: none,
    times: Times {},
  }

  key.is_named_for_its_record()
}

test "the names that BIND gives to keys are accepted" {
  expect fits("Kexample.com.+013+01234", "Example.COM.")
  expect fits("K.+008+20326", ".", 8)
  expect fits("K0%2F25.2.0.192.in-addr.arpa.+013+01234", "0/25.2.0.192.in-addr.arpa.")
  expect fits("Ka%2E%5C%40b.+013+01234", `a\.\\\@b.`)
}

test "a zone's name may have any byte, and its keys' files need the same one" (
  byte: u8,
  other: u8,
) {
  zone = "\\{Int(byte).zero_pad(3)}."
  expect fits("K%{Int(byte).hex(2)}.+013+01234", zone)
  expect fits("K%{Int(other).hex(2)}.+013+01234", zone)
    == (byte.lower_ascii() == other.lower_ascii())
}

test "a damaged name or zone fits nothing" {
  expect not fits(each("", "Ka.", "Ka.+013+0123x", "Ka%.+013+01234", "Ka+013+01234"), "a.")
  expect not fits("Ka.+013+01234", each(`a.\`, `\353.`))
}

test "a name has to end with its record's own tag" (tag: u16, other: u16) {
  name = "Ka.+013+{Int(tag).zero_pad(5)}"
  key = Key {
    name,
    zone: "a.",
    flags: 256,
    algorithm: 13,
    tag,
    ttl: none,
    created: none,
    times: Times {},
  }

  expect key.is_named_for_its_tag()
  expect Key { ..key, tag: other }.is_named_for_its_tag() == (other == tag)
}
