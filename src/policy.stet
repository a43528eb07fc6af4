// A zone's policy.json, and the intervals of RFC 7583 that follow from it.
import json { Json }
import system
import ./key_times { last_time }

pub type Method = pre_publication | double_signature

// A whole number of seconds.
pub type Seconds = Int where 0 <= it <= last_time

pub data Policy {
  method: Method,
  lifetime: Seconds,            // Lzsk: how long each key signs.
  propagation_delay: Seconds,   // Dprp: until a change has reached every name server.
  max_ttl: Seconds,             // The largest record lifetime, which bounds TTLkey and TTLsig.
  signing_delay: Seconds,       // Dsgn: until a new key has signed every record.
  ksk: KskPolicy? = none,       // Without it, key-signing keys are left alone.
  weekdays_only: Bool = false,  // No time is set on a Saturday or Sunday.
}

pub data KskPolicy {
  lifetime: Seconds,      // Lksk: how long each key-signing key signs.
  parent_delay: Seconds,  // DprpP: until a change has reached each of the parent's name servers.
  ds_ttl: Seconds,        // TTLds: the lifetime of the parent's DS records.
}

// Ipub: from a key's publication until every cache has it.
pub fn Policy.publication_interval(self) -> Int { @propagation_delay + @max_ttl }

// Iret: from when a key takes over until every cache has its signatures.
pub fn Policy.retire_interval(self) -> Int { @signing_delay + @propagation_delay + @max_ttl }

// Ids: from when the parent serves a DS until every cache has it.
pub fn KskPolicy.ds_interval(self) -> Int { @parent_delay + @ds_ttl }

// How long before a key-signing key is due to retire its successor has to start.
pub fn KskPolicy.lead(self, policy: Policy) -> Int {
  max(policy.retire_interval(), policy.publication_interval() + @ds_interval())
}

pub type BadPolicy =
  | unreadable(json.Error)
  | bad_method
  | bad_duration(Text)
  | short_lifetime
  | short_ksk_lifetime(lead: Int)

BadPolicy is Shown {
  fn text(self) -> LogLine {
    match self {
      :unreadable(e) => "{e}"
      :bad_method => "method must be pre-publication or double-signature"
      :bad_duration(field) =>
        "{system.unquoted_line(field)} must be a length of time, such as 90d, 1h30m or 300s"
      :short_lifetime => "lifetime must be above signing_delay + propagation_delay + max_ttl"
      :short_ksk_lifetime(lead) => "ksk.lifetime must be above the lead, which is {lead}s"
    }
  }
}

// No length of time has a default, since a guess that's too low would retire keys early.
data PolicyFile {
  method: Text,
  lifetime: Text,
  propagation_delay: Text,
  max_ttl: Text,
  signing_delay: Text,
  ksk: KskFile?,
  weekdays_only: Bool = false,
}

data KskFile { lifetime: Text, parent_delay: Text, ds_ttl: Text }

PolicyFile is Json { null_is_none = false }

table unit_seconds(unit: u8) -> Int? {
  's'  => 1
  'm'  => 60
  'h'  => 3600
  'd'  => 86_400
  'w'  => 604_800
  else => none
}

// Reads a length of time such as 90d or 1h30m. Every number needs its unit.
fn parse_seconds(text: Str) -> Seconds? {
  var total: Seconds = 0, start = 0
  for at, byte in text.bytes {
    if byte.is_digit() { continue }
    count = try Seconds.of(try text.bytes[start..at].parse_digits(10))
    total = try Seconds.of(total + count * try unit_seconds(byte))
    start = at + 1
  }

  if text.is_empty() or start < text.size { none } else { total }
}

fn duration(field: Str, text: Str) -> Seconds {
  parse_seconds(text) else fail BadPolicy.bad_duration(field)
}

pub fn parse(source: [u8]) -> Policy {
  file = json.decode_strict<PolicyFile>(source) catch e { fail BadPolicy.unreadable(e) }
  policy = Policy {
    method: match file.method {
      "pre-publication" => :pre_publication
      "double-signature" => :double_signature
      else => fail BadPolicy.bad_method
    },
    lifetime: duration("lifetime", file.lifetime),
    propagation_delay: duration("propagation_delay", file.propagation_delay),
    max_ttl: duration("max_ttl", file.max_ttl),
    signing_delay: duration("signing_delay", file.signing_delay),
    weekdays_only: file.weekdays_only,
  }

  // Otherwise a key would be due to go before it had finished taking over.
  if policy.lifetime <= policy.retire_interval() { fail BadPolicy.short_lifetime }
  if file.ksk is some(ksk) { Policy { ..policy, ksk: parse_ksk(ksk, policy) } } else { policy }
}

fn parse_ksk(file: KskFile, policy: Policy) -> KskPolicy {
  ksk = KskPolicy {
    lifetime: duration("ksk.lifetime", file.lifetime),
    parent_delay: duration("ksk.parent_delay", file.parent_delay),
    ds_ttl: duration("ksk.ds_ttl", file.ds_ttl),
  }

  lead = ksk.lead(policy)
  if ksk.lifetime <= lead { fail BadPolicy.short_ksk_lifetime(lead) }
  ksk
}
