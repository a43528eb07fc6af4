// The keys and policies that the unit tests share.
import ./key { Key }
import ./key_times { KeyTime, Time, Times }
import ./policy { KskPolicy, Policy }

// Ipub is 110, and Iret is 150.
pub const sample = Policy {
  method: :pre_publication,
  lifetime: 1000,
  propagation_delay: 10,
  max_ttl: 100,
  signing_delay: 40,
}

// Ids is 90, so the lead is 200.
pub const sample_ksk = KskPolicy { lifetime: 1000, parent_delay: 20, ds_ttl: 70 }

pub fn times(
  publish: Time?,
  activate: Time?,
  inactive: Time? = none,
  delete: Time? = none,
) -> Times {
  Times { publish, activate, inactive, delete }
}

pub fn zsk(name: Str, times: Times = Times {}) -> Key {
  Key {
    name,
    zone: "example.com.",
    flags: 256,
    algorithm: 13,
    tag: 0,
    ttl: none,
    created: 0,
    times,
  }
}

pub fn ksk(name: Str, times: Times = Times {}, ds: KeyTime? = none) -> Key {
  Key { ..zsk(name, times), flags: 257, ds_publish: ds }
}
