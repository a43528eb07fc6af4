// What a key's files say about it, apart from its private key.
import ./timing { KeyTime, Time, Times }

pub data Key {
  name: Text,  // The name of its files, without .key or .private.
  zone: Text,
  flags: u16,
  algorithm: u8,
  tag: u16,  // The DNSKEY record's key tag, which the name should end with.
  ttl: u32?,
  created: Time?,
  times: Times,

  // These are only read for a key-signing key, in a zone whose policy rolls those.
  ds_publish: KeyTime? = none,  // From when the parent serves its DS record.
  public_key: List<u8> = [],
}

// A key-signing key has the SEP flag too, and a revoked key has REVOKE.
pub fn Key.is_zone_signing(self) -> Bool { @flags == 256 }
pub fn Key.is_key_signing(self) -> Bool { @flags == 257 }

// A signer finds a zone's keys by their names, which are K<zone>+<algorithm>+<tag>, with three
// digits and then five. There, a byte such as a slash is written as %2F.
pub fn Key.is_named_for_its_record(self) -> Bool {
  (rest, some(tag)) = @name.cut_last('+') else return false
  named = rest.bytes.percent_decode() else return false
  zone = unescaped(@zone) else return false
  named.equals_no_case_ascii(concat(["K", zone, "+{Int(@algorithm).zero_pad(3)}"]))
    and tag.size == 5
    and tag.to_u64() is not none
}

pub fn Key.is_named_for_its_tag(self) -> Bool { @name.ends_with("+{Int(@tag).zero_pad(5)}") }

// Two well-formed names have the same zone, algorithm and tag just if this is the same for both.
pub fn plain_spelling(name: Str) -> List<u8> {
  if name.bytes.percent_decode() is some(decoded) { decoded.lower_ascii() } else { copy name.bytes }
}

// In a record, \X stands for the character X, and \DDD for the byte with that number.
fn unescaped(zone: [u8]) -> List<u8>? {
  var bytes = List<u8>(), at = 0
  while at < zone.size {
    if zone[at] != '\\' {
      bytes.push(zone[at])
      at += 1
    } else if zone.slice(at + 1, at + 4)?.parse_digits(10) is some(number) {
      bytes.push(try u8.of(number))
      at += 4
    } else {
      bytes.push(try zone.get(at + 1))
      at += 2
    }
  }

  bytes
}
