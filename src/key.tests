import ./samples { zsk }

fn fits(name: Str, zone: Str, algorithm: u8 = 13) -> Bool {
  Key { ..zsk(name), zone, algorithm, tag: 1234 }.is_named_for_its_record()
}

test "the names that BIND gives to keys are accepted" {
  expect fits("Kexample.com.+013+01234", "Example.COM.")
  expect fits("K.+008+20326", ".", 8)
  expect fits("K0%2F25.2.0.192.in-addr.arpa.+013+01234", "0/25.2.0.192.in-addr.arpa.")
  expect fits("Ka%2E%5C%40b.+013+01234", `a\.\\\@b.`)
}

test "a zone's name may have any byte, and its keys' files need the same one" (
  byte: u8,
  other: u8,
) {
  zone = "\\{Int(byte).zero_pad(3)}."
  expect fits("K%{Int(byte).hex(2)}.+013+01234", zone)
  expect fits("K%{Int(other).hex(2)}.+013+01234", zone)
    == (byte.lower_ascii() == other.lower_ascii())
}

test "a damaged name or zone fits nothing" {
  expect not fits(each("", "Ka.", "Ka.+013+0123x", "Ka%.+013+01234", "Ka+013+01234"), "a.")
  expect not fits("Ka.+013+01234", each(`a.\`, `\353.`))
}

test "a name has to end with its record's own tag" (tag: u16, other: u16) {
  name = "Ka.+013+{Int(tag).zero_pad(5)}"
  key = Key { ..zsk(name), zone: "a.", tag }
  expect key.is_named_for_its_tag()
  expect Key { ..key, tag: other }.is_named_for_its_tag() == (other == tag)
}

fn ds_of(zone: Str, flags: u16, algorithm: u8, tag: u16, base64: Str) -> Text? {
  public_key = codec.from_base64(base64) else panic("a sample is base64")
  Key { ..zsk(""), zone, flags, algorithm, tag, public_key }.ds_record()
}

test "the key in RFC 4509 has the DS record that's given there" {
  public_key = "AQOeiiR0GOMYkDshWoSKz9XzfwJr1AYtsmx3TGkJaNXVbfi/2pHm822aJ5iI9BMzNXxeYCmZ"
    + "DRD99WYwYqUSdjMmmAphXdvxegXd/M5+X7OrzKBaMbCVdFLUUh6DhweJBjEVv5f2wwjM9Xzc"
    + "nOf+EPbtG9DMBmADjFDc2w/rljwvFw=="
  expect ds_of("dskey.example.com.", 256, 5, 60_485, public_key)
    == "dskey.example.com. IN DS 60485 5 2 D4B7D520E7BB5F0F67674A0CCEB1E3E0614B93C4F9E99B8383F6A1E4469DA50A"
}

test "the key in RFC 6605 has its digest, however its owner is spelled" {
  public_key =
    "GojIhhXUN/u4v54ZQqGSnyhWJwaubCvTmeexv7bR6edbkrSqQpF64cYbcB7wNcP+e+MAnLr+Wi9xMWyQLc8NAA=="
  digest = "B4C8C1FE2E7477127B27115656AD6256F424625BF5C1E2770CE6D6E37DF61D17"
  zone = each("example.net.", "Example.NET.", "example.net", `\069x\Ample.net.`)
  expect ds_of(zone, 257, 13, 55_648, public_key) == "{zone} IN DS 55648 13 2 {digest}"
}

test "only a dot that isn't escaped ends a label" {
  expect canonical_name(".") == [0]
  expect canonical_name(each(`a\.B.c.`, `a\046b.C`)) == [3, 'a', '.', 'b', 1, 'c', 0]
  expect canonical_name(`a\.`) == [2, 'a', '.', 0]
  expect canonical_name(`a\\.\200.`) == [2, 'a', '\\', 1, 200, 0]
}

test "a name has at most 255 bytes, and a label from 1 to 63" {
  longest = "a".repeat(63) + "."
  expect canonical_name(longest.repeat(3) + "a".repeat(61))?.size == 255
  expect canonical_name(longest.repeat(3) + "a".repeat(62)) is none
  expect canonical_name("a" + longest) is none
  expect canonical_name(each("..", ".a.", "a..b.", "a..", `a\`)) is none
}
