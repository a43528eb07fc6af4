// What a key's files say about it, apart from the key itself.
import ./timing { Time, Times }

pub data Key {
  name: Text,  // The name of its files, without .key or .private.
  zone: Text,
  flags: u16,
  algorithm: u8,
  ttl: u32?,
  created: Time?,
  times: Times,
}

// A key-signing key has the SEP flag too, and a revoked key has REVOKE.
pub fn Key.is_zone_signing(self) -> Bool { @flags == 256 }
