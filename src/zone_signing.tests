import ./calendar { hour, is_weekend, jan, plan_in_days, sets_weekend, weekdays }
import ./samples { Few, is_between, ksk, retire_by_hand, sample, sample_ksk, times, zsk }

fn changes(keys: [Key], now: Time) -> List<(Text, Times)> {
  plan(keys, sample, now).changes.map(change => (change.key.name, change.times))
}

test "the successor is saved before the old key's retirement, and only one spare is used" {
  expect changes([zsk("a", times(0, 0)), zsk("b"), zsk("c")], 100)
    == [("b", times(890, 1000)), ("a", times(0, 0, 1000, 1150))]
  expect changes([zsk("a", times(0, 0, 1000, 1150)), zsk("b", times(890, 1000)), zsk("c")], 999)
    == []
}

test "a postponed retirement is saved before the successor's postponed start" {
  expect changes([zsk("b", times(990, 1000)), zsk("a", times(0, 0, 1000, 1150))], 100)
    == [("a", times(0, 0, 1100, 1250)), ("b", times(990, 1100))]
}

test "a published standby key is chosen first, and then the oldest spare" {
  keys = [zsk("a", times(0, 0)), Key { ..zsk("b"), created: 9 }, zsk("c"), zsk("d", times(5, none))]
  expect changes(keys, 100)[0] == ("d", times(5, 1000))
  expect changes(keys[..3], 100)[0].0 == "c"
  expect changes([keys[0], zsk("e"), keys[2]], 100)[0].0 == "c"
}

test "a spare that would be published too late is passed over for one with no times" {
  expect changes([zsk("a", times(0, 0)), zsk("b"), zsk("c", times(each(891, 9000), none))], 100)
    == [("b", times(890, 1000)), ("a", times(0, 0, 1000, 1150))]
  expect changes([zsk("a", times(0, 0)), zsk("b"), zsk("c", times(890, none))], 100)
    == [("c", times(890, 1000)), ("a", times(0, 0, 1000, 1150))]
}

test "a spare is too late if a retire time that the operator set would have to wait for it" {
  keys = [zsk("a", times(0, 0, 500)), zsk("b")]
  expect changes(keys + [zsk("c", times(391, none))], 100)[0] == ("b", times(390, 500))
  expect changes(keys + [zsk("c", times(390, none))], 100)[0] == ("c", times(390, 500))
}

test "with no better spare, one's own publish time is waited for, however late it is" {
  expect changes(
    [zsk("a", times(0, 0)), zsk("b", times(9001, none)), zsk("c", times(9000, none))],
    100,
  ) == [("c", times(9000, 9110)), ("a", times(0, 0, 9110, 9260))]
}

test "of two keys that started together, the one that's set to retire hands over to the other" {
  expect changes([zsk("a", times(0, 0)), zsk("b", times(0, 0, 500, 650))], 100) == []
}

test "a key that hasn't started gets a successor once it's given a retire time" {
  keys = [zsk("a", times(0, 0, 500, 650)), zsk("b", times(390, 500, 900))]
  expect changes(keys + [zsk("c")], 100)
    == [("c", times(790, 900)), ("b", times(390, 500, 900, 1050))]
  expect plan(keys, sample, 100).notices == [:retirement_withdrawn("b")]
}

test "with double signatures, a spare is due Iret before the lifetime ends" {
  double = Policy { ..sample, method: :double_signature }
  expect plan([zsk("a", times(0, 0))], double, 849).notices == [:needs_spare("a", 850)]
  expect plan([zsk("a", times(0, 0))], double, 850).notices == [:overdue("a")]
}

test "no notice hides another" {
  retired = times(0, 0, 900, 1050)
  rsa = Key { ..zsk("d", times(0, 0)), algorithm: 8 }
  keys = [zsk("a", retired), zsk("b", retired), zsk("c", times(900, 900)), rsa]
  expect plan(keys, sample, 900).notices
    == [:retired_early("a"), :retired_early("b"), :needs_spare("c", 1790), :overdue("d")]
}

test "a key-signing key, or a key of another algorithm, is no successor" {
  other = each(ksk("b"), Key { ..zsk("b"), algorithm: 8 })
  expect plan([zsk("a", times(0, 0)), other], sample, 100)
    == Plan { notices: [:needs_spare("a", 890)] }
}

// 384 is a revoked key, 0 isn't a zone key at all, and the rest have a flag that's reserved.
test "a key with any other flags is neither a successor nor a signer" {
  other = Key { ..zsk("b"), flags: each(0, 1, 258, 384, 385, 33_024) }
  expect plan([zsk("a", times(0, 0)), other], sample, 100)
    == Plan { notices: [:needs_spare("a", 890)] }
  expect plan([Key { ..other, times: times(0, 0) }, zsk("c")], sample, 100) fails :no_signer
}

test "an algorithm with no key that's signing is left alone" {
  dropped = Key { ..zsk("b", times(0, 0, 90, 101)), algorithm: 8 }
  coming = Key { ..zsk("c", times(200, 200, 201, 201)), algorithm: 15 }
  expect plan([zsk("a", times(0, 0)), dropped, coming], sample, 100)
    == Plan { notices: [:needs_spare("a", 890)] }
}

test "each algorithm has its own rollover" {
  rsa = [Key { ..zsk("c", times(0, 50)), algorithm: 8 }, Key { ..zsk("d"), algorithm: 8 }]
  expect changes([zsk("a", times(0, 0)), zsk("b"), rsa[0], rsa[1]], 100) == [
    ("b", times(890, 1000)),
    ("a", times(0, 0, 1000, 1150)),
    ("d", times(940, 1050)),
    ("c", times(0, 50, 1050, 1200)),
  ]
}

test "a newer key that was abandoned is no successor" {
  expect changes([zsk("a", times(0, 0)), zsk("b", times(200, 300, 310, 320))], 400) == []
}

test "with no spare, the key goes on signing and the operator is told" {
  expect plan([zsk("a", times(0, 0))], sample, 889) == Plan { notices: [:needs_spare("a", 890)] }
  expect plan([zsk("a", times(0, 0))], sample, 890) == Plan { notices: [:overdue("a")] }

  doomed = zsk("a", times(0, 0, 500, 600))
  expect plan([doomed], sample, 100) == Plan {
    changes: [Change { key: doomed, times: times(0, 0) }],
    notices: [:retirement_withdrawn("a")],
  }
}

test "a retired key stays until its signatures have gone" {
  expect changes([zsk("a", times(0, 0, 500, each(none, 510))), zsk("b", times(0, 500))], 505)
    == [("a", times(0, 0, 500, 650))]

  // Nothing signed from 500 to 520, so the old signatures weren't being replaced.
  expect changes([zsk("a", times(0, 0, 500, 650)), zsk("b", times(0, 520))], 530)
    == [("a", times(0, 0, 500, 670))]
}

test "every retired key gets its wait" {
  keys = [zsk("a", times(0, 0, 500, 510)), zsk("b", times(0, 0, 502)), zsk("c", times(0, 500))]
  expect changes(keys, 505) == [("a", times(0, 0, 500, 650)), ("b", times(0, 0, 502, 652))]
}

test "no retirement starts a wait again, but a break does, even if the keys since are removed" {
  retired = zsk("a", times(0, 0, 500, 650))
  middle = zsk("b", times(0, 500, 520, each(520, 900)))
  expect changes([retired, middle, zsk("c", times(0, each(510, 520)))], 530) == []
  expect changes([retired, middle, zsk("c", times(0, 521))], 530) == [("a", times(0, 0, 500, 671))]
}

// The Delete time that the first key gets at 505, with double signatures.
fn removal(keys: [Times]) -> Time? {
  named = keys.map(key => zsk("{keys.find(key) else 0}", key))
  planned = plan(named, Policy { ..sample, method: :double_signature }, 505)
  planned.changes.first_where(change => change.key == named[0])?.times.delete
}

test "with double signatures, the wait runs from when later keys began to sign beside it" {
  retired = times(0, 100, 500)
  expect removal([retired, times(0, 400)]) == 550
  expect removal([retired, times(0, each(100, 300))]) == 506
  expect removal([retired, times(0, 400, each(450, 503)), times(0, 450)]) == 550
  expect removal([retired, times(0, 400, 502), times(0, 503)]) == 653
}

test "a wait isn't shortened by an earlier key, nor one that stopped too soon or was removed" {
  retired = times(0, 100, 500)
  expect removal([retired, times(0, 99)]) == 650
  expect removal([retired, times(0, 200, 449), times(0, 450)]) == 600
  expect removal([retired, times(0, 200, 502, 502), times(0, 450)]) == 600

  // Otherwise each of these two would be removed for the other.
  expect removal([retired, times(1, 100, 500), times(0, 500)]) == 650
}

test "a key that someone retired too early is reported" {
  retired = zsk("a", times(0, 0, 500, 650))
  expect plan([retired, zsk("b", times(391, 500))], sample, 500).notices.has(:retired_early("a"))
  expect plan([retired, zsk("b", times(390, 500))], sample, 500).notices.size == 1
}

test "a key that retired safely isn't reported once its successor has retired too" {
  keys = [
    zsk("a", times(0, 0, 500, 650)),
    zsk("b", times(390, 500, 620, 770)),
    zsk("c", times(510, 620)),
  ]

  expect plan(keys, sample, 630).notices == [:needs_spare("c", 1510)]
}

test "a key that retired too early is still reported once a standby key has taken over" {
  keys = [
    zsk("a", times(0, 0, 500, 650)),
    zsk("b", times(450, 500, 520, 670)),
    zsk("c", times(0, 520)),
  ]

  expect plan(keys, sample, 530).notices == [:retired_early("a"), :needs_spare("c", 1410)]
}

test "a key that retired before any other was signing is reported" {
  keys = [zsk("a", times(0, 0, 500, 650)), zsk("b", times(0, 501))]
  expect plan(keys, sample, 530).notices == [:retired_early("a"), :needs_spare("b", 1391)]
}

test "a zone with no zone-signing key that's signing is refused" {
  signing = zsk("a", times(0, 0))
  expect plan([], sample, 100) fails :no_signer
  expect plan([zsk("b"), Key { ..signing, flags: 257 }], sample, 100) fails :no_signer
}

test "a spare may spell its zone in another case, and have the largest TTL" {
  spare = Key { ..zsk("b"), zone: "EXAMPLE.com.", ttl: 100 }
  expect changes([zsk("a", times(0, 0)), spare], 100).size == 2
}

test "with ksk, a zone needs no zone-signing keys, but one of any that it has must be signing" {
  with_ksk = Policy { ..sample, ksk: sample_ksk }
  combined = ksk("a", times(0, 0))
  expect plan([combined], with_ksk, 100) == Plan {}
  expect plan([combined, zsk("b", times(0, 0, 50, 100))], with_ksk, 100) == Plan {}

  idle = zsk("b", each(Times {}, times(0, 101), times(0, 0, 50, 101)))
  expect plan([combined, idle], with_ksk, 100) fails :no_signer
}

test "a key that's been removed is left alone, whatever its kind" {
  removed = Key { ..zsk("b", times(0, 0, 50, 100)), flags: each(256, 257, 384), ttl: 101 }
  expect changes([zsk("a", times(0, 0)), Key { ..removed, algorithm: each(8, 13) }], 100) == []
}

test "with no spare, no lifetime is too long" (lifetime: policy.Seconds, start: key_times.KeyTime) {
  long = Policy { ..sample, lifetime: max(lifetime, 151) }
  expect plan([zsk("a", times(0, start))], long, start)
    == Plan { notices: [:needs_spare("a", Time.of(start + long.lifetime - 110))] }
}

test "a spare that's due after the year 9999 is asked for with no date" {
  longest = Policy { ..sample, lifetime: key_times.last_time }
  expect plan([zsk("a", times(0, 110))], longest, 200).notices
    == [:needs_spare("a", key_times.last_time)]
  expect plan([zsk("a", times(0, 111))], longest, 200).notices == [:needs_spare("a", none)]
}

test "a retired key's wait has to end by the last time that 32 bits hold" {
  end = last_key_time - 150
  expect changes([zsk("a", times(0, 0, end)), zsk("b", times(0, 0))], end)
    == [("a", times(0, 0, end, last_key_time))]
  expect plan(
    [zsk("a", times(0, 0, end + 1)), zsk("b", times(0, 0))],
    sample,
    end + 1,
  ) fails plans.TooLate {}
}

test "a spare is asked for by the time that it would be published" {
  keys = [zsk("a", times(0, 0))]
  expect plan(keys, weekdays(jan(18)), jan(15, 10) - 1).notices == [:needs_spare("a", jan(15, 10))]
  expect plan(keys, weekdays(jan(18)), each(jan(15, 10), jan(17, 10) - 1)).notices
    == [:needs_spare("a", jan(18, 10))]
  expect plan(keys, weekdays(jan(18)), jan(17, 10)).notices == [:overdue("a")]
  expect plan(keys, weekdays(jan(16)), jan(4)).notices == [:needs_spare("a", jan(14, 10))]
  expect plan(keys, weekdays(jan(16)), jan(14, 10)).notices == [:needs_spare("a", jan(15, 10))]
}

// Whether a standby key is chosen over a spare with no times.
fn is_chosen(published: Time, policy: Policy, now: Time) -> Bool {
  keys = [zsk("a", times(0, 0)), zsk("b"), zsk("c", times(published, none))]
  plan(keys, policy, now).changes[0].key.name == "c"
}

test "a standby key is passed over if a weekend would make the rollover wait for it" {
  for (policy, now, latest) in [
    (weekdays(jan(18)), jan(4), jan(17, 10)),
    (weekdays(jan(18), :double_signature), jan(4), jan(15, 10)),
    (weekdays(jan(16)), jan(4), jan(14, 10)),
    (weekdays(jan(18)), jan(16), jan(18, 10)),
  ] {
    expect is_chosen(latest, policy, now) and not is_chosen(latest + 1, policy, now)
  }
}

type Hours = Int where 0 <= it <= 240

test "a weekend only moves a rollover by whole days, and only if it meets one" (
  method: policy.Method,
  ttl: Hours,
  signing: Hours,
  end: Hours,
  notice: Hours,
) {
  policy = Policy {
    ..weekdays(jan(40, end), method),
    max_ttl: ttl * hour,
    signing_delay: signing * hour,
  }

  now = policy.lifetime - 3 * notice * hour
  keys = [zsk("a", times(0, 0)), zsk("b")]
  moved = plan(keys, policy, now).changes
  plain = plan(keys, Policy { ..policy, weekdays_only: false }, now).changes
  expect not moved.any(sets_weekend) and (moved == plain) != plain.any(sets_weekend)

  published = or_never(moved[0].times.publish)
  retired = or_never(moved[1].times.inactive)
  expect (published - or_never(plain[0].times.publish)) % (24 * hour) == 0
  expect (retired - or_never(plain[1].times.inactive)) % (24 * hour) == 0
  if not is_weekend(policy.lifetime) { expect retired >= policy.lifetime }

  saved = moved.map(change => Key { ..change.key, times: change.times })
  expect plan(saved, policy, now).changes == []

  is_overdue =
    plan(keys[..1], Policy { ..policy, weekdays_only: false }, now).notices.has(:overdue("a"))
  expect plan(keys[..1], policy, now).notices
    == [if is_overdue { :overdue("a") } else { :needs_spare("a", published) }]
}

// The spec's rule, at time 200. A key that nothing follows has no successor to wait for.
fn check_waits_or_is_reported(take keys: List<Key>) {
  planned = plan(keys, sample, 200)
  for change in planned.changes {
    keys[keys.find(change.key) else panic("a change is to one of the keys")].times = change.times
  }

  for key in keys {
    end = key.times.inactive else continue
    later = keys
      .filter(other => other.algorithm == key.algorithm and other.times.activate is not none)
      .filter(other => or_never(other.times.inactive) > end)
    waits = later.any(other => {
      or_never(other.times.activate) <= end and or_never(other.times.publish) + 10 + 100 <= end
    })

    is_reported = planned.notices.has(
      if end <= 200 { :retired_early(key.name) } else { :will_retire_early(key.name) }
    )
    if not later.is_empty() and or_never(key.times.delete) > 200 { expect is_reported != waits }
  }
}

test "whatever was set by hand, a key of any algorithm waits for its successor or is reported" {
  moments: [Time?; 6] = [0, 110, 200, 219, 310, none]
  var sketches = List<Times>()
  for publish in moments {
    for activate in moments {
      for inactive in moments {
        for delete in moments { sketches.push(times(publish, activate, inactive, delete)) }
      }
    }
  }

  sketches.retain(sketch => sketch.is_in_order())
  algorithm: u8 = each(8, 13)
  for at, first in sketches {
    for second in sketches[at..] {
      pair = [Key { ..zsk("b", first), algorithm }, Key { ..zsk("c", second), algorithm }]
      check_waits_or_is_reported([zsk("a", times(0, 0)), pair[0], pair[1]])
    }
  }
}

// A model of what resolvers see. It knows nothing of successors or methods, only of caches.

const propagation_seconds = 1
const signing_seconds = 2
const least_ttl = 3
const most_ttl = 10

// From each of these times on, the zone's records have that TTL. Until the first, it's the least.
type TtlChanges = List<(Time, Int)>

// Until when a resolver can hold what was in the zone at this time.
fn held_until(ttls: TtlChanges, at: Int) -> Int {
  at + propagation_seconds + (ttls.last_where(change => change.0 <= at)?.1 else least_ttl)
}

// A resolver holds a record that was served at one moment, and the keys that were served at
// another, for as long as each one's TTL then allowed. The record was signed up to
// `signing_seconds` before it was served, and has lost the signatures of any keys that were removed
// since. Only zone-signing keys sign records, and the resolver knows just one algorithm.
fn always_validates(keys: [Key], until: Int, ttls: TtlChanges = [], algorithm: u8 = 13) -> Bool {
  usable = keys.filter(key => key.flags == 256 and key.algorithm == algorithm).map(key => key.times)
  longest = propagation_seconds + most_ttl
  held = List.filled_by(until + longest, at => held_until(ttls, at))
  for served in 10..until {
    for signed in served - signing_seconds..=served {
      signers = usable.filter(key => {
        is_between(key.activate, signed, key.inactive)
          and is_between(key.publish, served, key.delete)
      })

      for fetched in max(served - longest, 0)..=held[served] {
        if held[fetched] < served { continue }
        if not signers.any(key => is_between(key.publish, fetched, key.delete)) { return false }
      }
    }
  }

  true
}

test "the model notices each wait that's a second short" {
  expect always_validates([zsk("a", times(0, 0, 20, 26)), zsk("b", times(16, 20))], 40)
  expect not always_validates([zsk("a", times(0, 0, 20, 26)), zsk("b", times(17, 20))], 40)
  expect not always_validates([zsk("a", times(0, 0, 20, 25)), zsk("b", times(16, 20))], 40)
  expect not always_validates([zsk("a", times(0, 0, 20, 26)), zsk("b", times(16, 21))], 40)
  expect always_validates([zsk("a", times(0, 0, 26, 26)), zsk("b", times(20, 20))], 40)
  expect not always_validates([zsk("a", times(0, 0, 25, 25)), zsk("b", times(20, 20))], 40)
}

test "the model notices a cache that has grown, from when it grew" {
  keys = [zsk("a", times(0, 0, 20, 26)), zsk("b", times(16, 20))]
  expect not always_validates(keys, 40, [(15, 4), (16, 3)])  // The keys from before b are held.
  expect always_validates(keys, 40, [(16, 4), (21, 3)])
  expect not always_validates(keys, 40, [(21, 4)])  // The last of a's signatures are held.
  expect always_validates(keys, 40, [(22, most_ttl)])
}

test "the model notices a successor that can't sign for a key" {
  successor = zsk("b", times(16, 20))
  other = each(Key { ..successor, flags: 257 }, Key { ..successor, algorithm: 8 })
  expect not always_validates([zsk("a", times(0, 0, 20, 26)), other], 40)
}

// Like a change by hand, a longer TTL is followed by a whole run.
type Step =
  | wait(Few)
  | add_spare
  | add_standby
  | add_signer
  | change_policy(is_double: Bool, extra_ttl: Few)
  | change_ttl(extra_ttl: Few)
  | retire_by_hand(which: Few, delay: Few)
  | run
  | crash_after(changes: Few)

table Kind    | flags: u16 | algorithm: u8 {
  ecdsa       | 256        | 13
  rsa         | 256        | 8
  key_signing | 257        | 13
  revoked     | 384        | 13
}

type Steps = List<Step> where it.size <= 30

// A step that adds a key adds one of the kind that's beside it.
type MixedSteps = List<(Step, Kind)> where it.size <= 30

type Story {
  keys: List<Key> = [zsk("0", times(0, 0))],
  algorithms: List<u8> = [13],
  ttls: TtlChanges = [],
  policy: Policy = small_policy(false, least_ttl),
  has_weekends: Bool = false,
  now: Time = 10,
}

fn small_policy(is_double: Bool, max_ttl: Int) -> Policy {
  Policy {
    method: if is_double { :double_signature } else { :pre_publication },
    lifetime: 14,
    propagation_delay: propagation_seconds,
    max_ttl,
    signing_delay: signing_seconds,
  }
}

fn Story.add_key(edit self, times: Times, kind: Kind = :ecdsa) {
  @keys.push(Key { ..zsk("{@keys.size}", times), flags: kind.flags, algorithm: kind.algorithm })
}

fn Story.plan(self) -> Plan {
  if not @has_weekends { return plan(@keys, @policy, @now) }
  plan_in_days(@keys, Policy { ..@policy, weekdays_only: true }, none, @now)
}

fn Story.is_safe(self, algorithm: u8) -> Bool {
  always_validates(@keys, @now + 50, @ttls, algorithm)
}

// The README has the operator keep a figure until the records that had it have run out.
fn Story.largest_ttl_in_use(self) -> Int {
  var largest = least_ttl
  for at in 0..=@now {
    until = held_until(@ttls, at)
    if until >= @now { largest = max(largest, until - at - propagation_seconds) }
  }

  largest
}

fn Story.kin_of(self, key: Key) -> List<Key> {
  @keys.filter(other => other.flags == 256 and other.algorithm == key.algorithm)
}

fn is_signed(keys: [Key], at: Int) -> Bool {
  keys.any(key => is_between(key.times.activate, at, key.times.inactive))
}

// The spec's rule, by what the key files say at this point in a run.
fn Story.has_successor_for(self, change: Change) -> Bool {
  retired = or_never(change.times.inactive)
  @kin_of(change.key).any(other => {
    other.name != change.key.name
      and or_never(change.key.times.activate) <= or_never(other.times.activate) <= retired
      and or_never(other.times.publish) + propagation_seconds + @policy.max_ttl <= retired
  })
}

// Saves the changes that a run would, and checks that a zone that's safe stays so after each. Even
// in one that isn't, no change may open a gap in signing, or set a retire time without a successor.
fn Story.run(edit self, most_changes: Int = 99) {
  safe = @algorithms.filter(algorithm => @is_safe(algorithm))
  for change in @plan().changes.first_items(most_changes) {
    at = @keys.find(change.key) else panic("a change is to one of the keys")
    was = @kin_of(change.key)
    @keys[at].times = change.times
    kin = @kin_of(change.key)
    for moment in @now..@now + 50 { expect is_signed(kin, moment) or not is_signed(was, moment) }
    if change.times.inactive is some(end) and end > @now { expect @has_successor_for(change) }
    expect change.times.is_in_order() and change.key.flags == 256
    expect @is_safe(change.key.algorithm) or not safe.has(change.key.algorithm)
  }
}

fn Story.take_step(edit self, step: Step, kind: Kind) {
  now = @now
  match step {
    :wait(seconds) => @now += seconds * 2
    :add_spare => @add_key(Times {}, kind)
    :add_standby => @add_key(times(now, none), kind)
    :add_signer => @add_key(times(now, now), kind)
    :change_policy(is_double, extra_ttl) =>
      @policy = small_policy(is_double, max(least_ttl + extra_ttl, @largest_ttl_in_use()))
    :change_ttl(extra_ttl) => {
      ttl = least_ttl + extra_ttl
      @policy.max_ttl = max(@policy.max_ttl, ttl)
      @ttls.push((now, ttl))
      @run()
    }
    :retire_by_hand(which, delay) => {
      retire_by_hand(edit @keys[which % @keys.size].times, delay, now)
      @run()
    }
    :run => @run()
    :crash_after(count) => @run(count % 3)
  }

  expect @algorithms.all(algorithm => @is_safe(algorithm))

  // No key in a story retires early by the shortest waits that it has, so none may be reported.
  notices = plan(@keys, small_policy(false, least_ttl), @now).notices
  expect not notices.any(notice => notice is :retired_early(_))
}

test "whatever the operator does and wherever a run stops, resolvers can validate" (steps: Steps) {
  var story = Story {}
  for step in steps { story.take_step(step, :ecdsa) }
}

test "resolvers can validate if times are kept off weekends, too" (steps: Steps) {
  var story = Story { has_weekends: true }
  for step in steps { story.take_step(step, :ecdsa) }
}

test "beside keys of other kinds, resolvers of each algorithm can validate" (steps: MixedSteps) {
  var story = Story { algorithms: [13, 8] }
  story.add_key(times(0, 0), :key_signing)
  story.add_key(times(0, 3), :rsa)
  for (step, kind) in steps { story.take_step(step, kind) }
}

test "resolvers can validate whenever in a rollover the TTLs grow" {
  var story = Story { policy: small_policy(each(false, true), least_ttl), now: 1 }
  for _ in 0..3 { story.add_key(Times {}) }
  for _ in 0..each(0..30) {
    story.run()
    story.now += 1
  }

  story.take_step(:change_ttl(each(1, 7)), :ecdsa)
}

// Stories seldom have several keys to postpone at once, so this tries each such line that's small.
test "a run that mends a line set by hand can stop after any change" {
  var sketches = List<Times>()
  for (publish, activate) in [(0, 12), (12, 12), (12, 16), (16, 20)] {
    sketches.push(times(publish, activate))
    for end in [activate, activate + 4] { sketches.push(times(publish, activate, end, end + 6)) }
  }

  policy = small_policy(each(false, true), each(least_ttl, most_ttl))
  first = each(times(0, 0), times(0, 0, 12, 12), times(0, 0, 16, 22))
  has_spare = each(false, true)
  for at, second in sketches {
    for third in sketches[at..] {
      var story = Story { keys: [], policy }
      for sketch in [first, second, third] { story.add_key(sketch) }
      if has_spare { story.add_key(Times {}) }
      story.take_step(:run, :ecdsa)
    }
  }
}

test "with spares and regular runs, each key signs for its lifetime and is then removed" {
  var story = Story { policy: small_policy(each(false, true), least_ttl), now: 1 }
  for _ in 0..5 { story.add_key(Times {}) }
  for _ in 0..100 {
    story.run()
    expect plan(story.keys, story.policy, story.now).changes.is_empty()
    story.now += 1
  }

  for key in story.keys[..5] {
    expect or_never(key.times.inactive) - or_never(key.times.activate) == 14
    expect key.times.stage(story.now) == :removed
  }

  expect story.keys[5].times.stage(story.now) == :signing
}

// Iret is 8, so a key may still be waiting when its successor retires.
fn brief_policy(is_double: Bool, lifetime: Int) -> Policy {
  Policy { ..small_policy(is_double, least_ttl), signing_delay: 4, lifetime }
}

test "while the waits stay the same, no retired key's removal is put off" (
  is_double: Bool,
  has_weekends: Bool,
  extra_life: Few,
  steps: Steps,
) {
  policy = brief_policy(is_double, 9 + extra_life)
  var story = Story { policy, has_weekends }
  for _ in 0..6 { story.add_key(Times {}) }
  for step in steps {
    if step is :change_policy(_, _) | :change_ttl(_) { continue }
    story.take_step(step, :ecdsa)
    for _ in 0..3 {
      story.now += 1
      expect not story.plan().changes.any(change => change.key.times.stage(story.now) is :retired)
      story.run()
    }
  }
}

test "however short the lifetime is, each retired key is removed" {
  policy = brief_policy(each(false, true), each(9..16))
  var story = Story { policy, has_weekends: each(false, true), now: 1 }
  for _ in 0..10 { story.add_key(Times {}) }
  for _ in 0..60 {
    story.run()
    story.now += 1

    // A weekend may add 2 to Iret.
    for key in story.keys {
      if or_never(key.times.inactive) + 10 <= story.now {
        expect key.times.stage(story.now) == :removed
      }
    }
  }
}

test "with weekends too, no key outlives its lifetime, or goes before the Friday" {
  policy = Policy { ..small_policy(each(false, true), least_ttl), lifetime: each(14..21) }
  var story = Story { policy, has_weekends: true, now: 1 }
  for _ in 0..5 { story.add_key(Times {}) }
  for _ in 0..120 {
    story.run()
    expect story.plan().changes.is_empty()
    story.now += 1
  }

  for key in story.keys[..5] {
    var end = or_never(key.times.activate) + policy.lifetime
    while is_weekend(end * 24 * hour) { end -= 1 }
    expect key.times.inactive == end and key.times.stage(story.now) == :removed
  }
}
