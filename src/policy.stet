// A zone's policy.json, and the intervals of RFC 7583 that follow from it.
import json { Json }
import system
import ./timing { last_time }

pub type Method = pre_publication | double_signature

// A whole number of seconds.
pub type Seconds = Int where 0 <= it <= last_time

pub data Policy {
  method: Method,
  lifetime: Seconds,           // Lzsk: how long each key signs.
  propagation_delay: Seconds,  // Dprp: until a change has reached every name server.
  max_ttl: Seconds,            // The largest record lifetime, which bounds TTLkey and TTLsig.
  signing_delay: Seconds,      // Dsgn: until a new key has signed every record.
}

// Ipub: from a key's publication until every cache has it.
pub fn Policy.publication_interval(self) -> Int { @propagation_delay + @max_ttl }

// Iret: from when a key takes over until every cache has its signatures.
pub fn Policy.retire_interval(self) -> Int { @signing_delay + @propagation_delay + @max_ttl }

pub type BadPolicy = unreadable(json.Error) | bad_method | bad_duration(Text) | short_lifetime

BadPolicy is Shown {
  fn text(self) -> LogLine {
    match self {
      :unreadable(e) => "{e}"
      :bad_method => "method must be pre-publication or double-signature"
      :bad_duration(field) =>
        "{system.unquoted_line(field)} must be a length of time, such as 90d, 1h30m or 300s"
      :short_lifetime => "lifetime must be above signing_delay + propagation_delay + max_ttl"
    }
  }
}

// No field has a default, since a guess that's too low would retire keys early.
data PolicyFile {
  method: Text,
  lifetime: Text,
  propagation_delay: Text,
  max_ttl: Text,
  signing_delay: Text,
}

PolicyFile is Json

table unit_seconds(unit: u8) -> Int? {
  's'  => 1
  'm'  => 60
  'h'  => 3600
  'd'  => 86_400
  'w'  => 604_800
  else => none
}

// Reads a length of time such as 90d or 1h30m. Every number needs its unit.
fn parse_seconds(text: Str) -> Seconds? {
  var total: Seconds = 0, start = 0
  for at, byte in text.bytes {
    if byte.is_digit() { continue }
    count = try Seconds.of(try text.bytes[start..at].parse_digits(10))
    total = try Seconds.of(total + count * try unit_seconds(byte))
    start = at + 1
  }

  if text.is_empty() or start < text.size { none } else { total }
}

fn duration(field: Str, text: Str) -> Seconds {
  parse_seconds(text) else fail BadPolicy.bad_duration(field)
}

pub fn parse(source: [u8]) -> Policy {
  file = json.decode_strict<PolicyFile>(source) catch e { fail BadPolicy.unreadable(e) }
  policy = Policy {
    method: match file.method {
      "pre-publication" => :pre_publication
      "double-signature" => :double_signature
      else => fail BadPolicy.bad_method
    },
    lifetime: duration("lifetime", file.lifetime),
    propagation_delay: duration("propagation_delay", file.propagation_delay),
    max_ttl: duration("max_ttl", file.max_ttl),
    signing_delay: duration("signing_delay", file.signing_delay),
  }

  // Otherwise a key would be due to go before it had finished taking over.
  if policy.lifetime <= policy.retire_interval() { fail BadPolicy.short_lifetime }
  policy
}
