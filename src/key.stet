// What a key's files say about it, apart from its private key.
import codec
import sha256
import ./key_times { KeyTime, Time, Times, has_passed, or_never }

pub data Key {
  name: Text,  // The name of its files, without .key or .private.
  zone: Text,
  flags: u16,
  algorithm: u8,
  tag: u16,  // The DNSKEY record's key tag, which the name should end with.
  ttl: u32?,
  created: Time?,
  times: Times,

  // These are only read for a key-signing key, in a zone whose policy rolls those.
  ds_publish: KeyTime? = none,  // When the parent was seen to serve its DS record.
  public_key: List<u8> = [],
}

// A key-signing key has the SEP flag too, and a revoked key has REVOKE.
pub fn Key.is_zone_signing(self) -> Bool { @flags == 256 }
pub fn Key.is_key_signing(self) -> Bool { @flags == 257 }

// `rolls_key_signing` is whether the zone's policy has `ksk`.
pub fn Key.is_rolled(self, rolls_key_signing: Bool) -> Bool {
  @is_zone_signing() or (rolls_key_signing and @is_key_signing())
}

// Whether the parent has ever been seen to serve its DS record. That stays true once a later key
// `replaces` it, though the parent then serves that key's.
pub fn Key.is_confirmed(self, now: Time) -> Bool { has_passed(@ds_publish, now) }

// This stays true once the key is removed, unlike the stage `:retired`.
pub fn Key.has_retired(self, now: Time) -> Bool { has_passed(@times.inactive, now) }

// An algorithm's key-signing keys go in this order. Of those that start together, the parent may
// only serve the DS that it was given last, so that key mustn't be the one to retire. An Inactive
// time that's ahead doesn't count, since a run may set or withdraw it.
pub fn Key.place_in_line(self, now: Time) -> (Int, Bool, Int, Int, Str) {
  is_confirmed = @is_confirmed(now)
  confirmed = if is_confirmed { @ds_publish } else { none }
  retired = if @has_retired(now) { @times.inactive } else { none }
  (or_never(@times.activate), is_confirmed, or_never(confirmed), or_never(retired), @name[..])
}

// Whether this key-signing key's DS has taken the place of that of another in its line.
pub fn Key.replaces(self, other: Key, now: Time) -> Bool {
  @is_confirmed(now) and not @has_retired(now) and @place_in_line(now) > other.place_in_line(now)
}

// A signer finds a zone's keys by their names, which are K<zone>+<algorithm>+<tag>, with three
// digits and then five. There, a byte such as a slash is written as %2F.
pub fn Key.is_named_for_its_record(self) -> Bool {
  (rest, some(tag)) = @name.cut_last('+') else return false
  named = rest.bytes.percent_decode() else return false
  labels = labels_of(@zone) else return false
  named.equals_no_case_ascii(concat(["K", labels.join("."), "+{Int(@algorithm).zero_pad(3)}"]))
    and tag.size == 5
    and tag.to_u64() is not none
}

pub fn Key.is_named_for_its_tag(self) -> Bool { @name.ends_with("+{Int(@tag).zero_pad(5)}") }

// Two well-formed names have the same zone, algorithm and tag just if this is the same for both.
pub fn plain_spelling(name: Str) -> List<u8> {
  if name.bytes.percent_decode() is some(decoded) { decoded.lower_ascii() } else { copy name.bytes }
}

// The record for the parent to serve, as in RFC 4509. There's none if the owner isn't a DNS name.
pub fn Key.ds_record(self) -> Text? {
  owner = try canonical_name(@zone)
  signed = concat([owner, @flags.be_bytes(), [3, @algorithm], @public_key])
  digest = codec.hex(sha256.sha256(signed)).upper_ascii()
  "{@zone} IN DS {@tag} {@algorithm} 2 {digest}"
}

// As in RFC 4034, section 6.2: each label in lower case after its size, and then the root's zero.
fn canonical_name(zone: Str) -> List<u8>? {
  if zone == "." { return [0] }
  var labels = try labels_of(zone), name = List<u8>()
  if labels.last()?.size == 0 { _ = labels.pop() }
  for label in labels {
    if not 1 <= label.size <= 63 { return none }
    name.push(u8(label.size))
    name.extend(label.lower_ascii())
  }

  name.push(0)
  if name.size <= 255 { name } else { none }
}

// Splits a name at its dots, so the last part is usually empty. In a record, \X stands for the
// character X, and \DDD for the byte with that number.
fn labels_of(zone: [u8]) -> List<List<u8>>? {
  var labels = List<List<u8>>(), label = List<u8>(), at = 0
  while at < zone.size {
    if zone[at] == '.' {
      labels.push(replace(edit label, []))
      at += 1
    } else if zone[at] != '\\' {
      label.push(zone[at])
      at += 1
    } else if zone.slice(at + 1, at + 4)?.parse_digits(10) is some(number) {
      label.push(try u8.of(number))
      at += 4
    } else {
      label.push(try zone.get(at + 1))
      at += 2
    }
  }

  labels.push(label)
  labels
}
