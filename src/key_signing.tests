import ./calendar { hour, jan, plan_in_days, weekdays }
import ./key_times { KeyTime, last_key_time }
import ./samples { Few, is_between, ksk, retire_by_hand, sample_ksk, times }

// Its lifetime, which is for zone-signing keys, differs from `sample_ksk`'s so that a mix-up shows.
const sample = Policy { ..samples.sample, lifetime: 400 }

fn changes(keys: [Key], now: Time, rules: KskPolicy = sample_ksk) -> List<(Text, Times)> {
  plan(keys, sample, rules, now).changes.map(change => (change.key.name, change.times))
}

fn notices(keys: [Key], now: Time) -> List<Notice> { plan(keys, sample, sample_ksk, now).notices }

test "a spare starts the lead before the lifetime ends, and the old key gets no times" {
  keys = [ksk("a", times(0, 0)), ksk("b"), ksk("c")]
  expect changes(keys, 100) == [("b", times(800, 800))] and notices(keys, 100) == []
  expect changes(keys, 100, KskPolicy { ..sample_ksk, ds_ttl: 1 }) == [("b", times(850, 850))]
  expect changes(keys, 5000) == [("b", times(5001, 5001))]
  expect plan(keys, Policy { ..sample, method: :double_signature }, sample_ksk, 100)
    == plan(keys, sample, sample_ksk, 100)
}

test "a spare's own publish time is kept, and one that's too late is passed over" {
  old_key = ksk("a", times(0, 0))
  expect changes([old_key, ksk("b"), ksk("c", times(5, none))], 100) == [("c", times(5, 800))]
  expect changes([old_key, ksk("b"), ksk("c", times(801, none))], 100) == [("b", times(800, 800))]
  expect changes([old_key, ksk("c", times(801, none))], 100) == [("c", times(801, 801))]
}

test "with no spare, the operator is told when one is due" {
  expect notices([ksk("a", times(0, 0))], 799) == [:needs_spare("a", 800)]
  expect notices([ksk("a", times(0, 0))], 800) == [:overdue("a")]
  expect notices([ksk("a", times(0, 0, 900))], 100) == [:retirement_withdrawn("a")]
}

test "a successor is ready once it has signed for Ipub, until it's confirmed" {
  keys = [ksk("a", times(0, 0)), ksk("b", times(700, 800), ds: each(none, 5000))]
  expect notices(keys, 909) == [] and notices(keys, each(910, 4999)) == [:awaits_ds("b")]
  expect changes(keys + [ksk("c")], each(100, 909, 4999)) == []
}

test "a key whose predecessor has been removed is no successor" {
  keys = [ksk("a", times(0, 0, 300, 300)), ksk("b", times(100, 100))]
  expect notices(keys, 300) == [:needs_spare("b", 900)]
}

test "the old key goes at the latest of the two waits and the next second" {
  old_key = ksk("a", times(0, 0))
  expect changes([old_key, ksk("b", times(800, 800), ds: 920)], 920)
    == [("a", times(0, 0, 1010, 1010))]
  expect changes([old_key, ksk("b", times(700, 800), ds: 810)], 920)
    == [("a", times(0, 0, 950, 950))]
  expect changes([old_key, ksk("b", times(800, 800), ds: 920)], 1010)
    == [("a", times(0, 0, 1011, 1011))]
}

test "a time that's set is postponed if it's too early, and otherwise kept" {
  successor = ksk("b", times(800, 800), ds: 920)
  expect changes([ksk("a", times(0, 0, 1009, 1500)), successor], 920)
    == [("a", times(0, 0, 1010, 1500))]
  expect changes([ksk("a", times(0, 0, 1500)), successor], 920) == [("a", times(0, 0, 1500, 1500))]
  expect changes([ksk("a", times(0, 0, 1010, 1500)), successor], each(920, 1499)) == []
}

test "once the successor is confirmed and signing, the next spare is scheduled, and saved first" {
  old_key = ksk("a", times(0, 0))
  expect changes([old_key, ksk("b", times(800, 800), ds: 920), ksk("c")], 920)
    == [("c", times(1600, 1600)), ("a", times(0, 0, 1010, 1010))]
  expect changes([old_key, ksk("b", ds: 50), ksk("c")], 100)
    == [("b", times(800, 800)), ("a", times(0, 0, 950, 950))]
  expect changes(
    [ksk("a", times(0, 0, 950, 950)), ksk("b", times(800, 800), ds: 50), ksk("c")],
    799,
  ) == []
}

test "a retire time that was set by hand starts the spare, and is withdrawn" {
  keys = [ksk("a", times(0, 0, 500, 600)), ksk("b")]
  expect changes(keys, 100) == [("b", times(300, 300)), ("a", times(0, 0))]
  expect notices(keys, 100) == [:retirement_withdrawn("a")]
}

test "a spare starts after the key that it succeeds" {
  keys = [ksk("a", times(0, 0, 650, 650)), ksk("b", times(500, 500, 510), ds: 0), ksk("c")]
  expect changes(keys, 100) == [("c", times(310, 501)), ("b", times(500, 500))]
}

test "each key waits for its own successor, and any that's unconfirmed holds up the spare" {
  keys = [
    ksk("a", times(0, 0)),
    ksk("b", times(100, 100)),
    ksk("c", times(200, 200), ds: 400),
    ksk("d"),
  ]
  expect changes(keys, 400) == [("b", times(100, 100, 490, 490))]
  expect notices(keys, 400) == []

  // Once the middle key has retired, the first hands over to the last.
  later = [keys[0], ksk("b", times(100, 100, 490, 490)), keys[2], keys[3]]
  expect changes(later, 490) == [("d", times(1000, 1000)), ("a", times(0, 0, 491, 491))]
}

test "a key isn't ready once a later one is confirmed, unless that one has retired" {
  keys = [ksk("a", times(0, 0)), ksk("b", times(100, 100)), ksk("c", times(150, 150))]
  both: List<Notice> = [:awaits_ds("b"), :awaits_ds("c")]
  expect notices(keys + [ksk("d", times(150, each(150, 200, 900)), ds: 400)], 400) == []
  expect notices(keys + [ksk("d", times(120, 120), ds: 400)], 400) == [:awaits_ds("c")]
  expect notices(keys + [ksk("d", times(350, 350), ds: 401)], 400) == both
  expect notices(keys + [ksk("d", times(200, 200, 400), ds: 350)], 400) == both
  expect notices(keys + [Key { ..ksk("d", times(200, 200), ds: 400), algorithm: 8 }], 400)[..2]
    == both
}

test "a key whose retirement is withdrawn is ready" {
  expect notices([ksk("a", times(0, 0)), ksk("b", times(100, 100, 900))], 400)
    == [:retirement_withdrawn("b"), :awaits_ds("b")]
}

test "of keys that started together, the one that was confirmed last stays" {
  keys = [
    ksk("a", times(0, 0, each(none, 900)), ds: 300),
    ksk("b", times(0, 0), ds: each(none, 200)),
  ]
  expect changes(keys, 300).last() == ("b", times(0, 0, 390, 390))
}

test "unconfirmed keys that started together go by name, unless one has retired" {
  first = ksk("a", times(0, 0))
  expect notices([first, ksk("b", times(0, 0, 301))], 300)
    == [:retirement_withdrawn("b"), :awaits_ds("b")]
  expect notices([first, ksk("b", times(0, 0, 300))], 300) == [:awaits_ds("a")]
}

test "a key that was retired by hand isn't removed until its successor is confirmed" {
  retired = ksk("a", times(0, 0, 300, 310))
  expect changes([retired, ksk("b", times(100, 100))], 305) == [("a", times(0, 0, 300))]
  expect notices([retired, ksk("b", times(100, 100))], 305)
    == [:retirement_withdrawn("a"), :awaits_ds("b")]
  expect changes([retired, ksk("b", times(100, 100), ds: 305)], 305)
    == [("a", times(0, 0, 300, 395))]
  expect notices([retired, ksk("b", times(191, 191), ds: 305)], 305)
    == [:retired_early("a"), :needs_spare("b", 991)]
}

test "a newer key that was abandoned is no successor, even if it was confirmed" {
  keys = [ksk("a", times(0, 0)), ksk("b", times(100, 100, 300), ds: 250)]
  expect changes(keys, 400) == [] and notices(keys, 400) == [:needs_spare("a", 800)]
}

test "only a key-signing key of the same algorithm is a successor, or is changed" {
  next = ksk("b", times(100, 100), ds: 250)
  other =
    each(Key { ..next, flags: 256 }, Key { ..next, flags: 385 }, Key { ..ksk("b"), algorithm: 8 })
  expect plan([ksk("a", times(0, 0)), other], sample, sample_ksk, 400)
    == Plan { notices: [:needs_spare("a", 800)] }
}

test "each algorithm has its own line" {
  rsa = [ksk("c", times(0, 50)), ksk("d")].map(key => Key { ..key, algorithm: 8 })
  keys = [ksk("a", times(0, 0)), ksk("b", times(100, 100))] + rsa
  expect changes(keys, 400) == [("d", times(850, 850))] and notices(keys, 400) == [:awaits_ds("b")]
}

test "a line with no key that's signing is left alone, but a hasty hand-over is reported" {
  rsa = [ksk("b", times(200, 200, 300, 300)), ksk("c", times(300, 300))].map(key => Key {
    ..key,
    algorithm: 8,
  })

  expect plan([ksk("a", times(0, 0))] + rsa, sample, sample_ksk, 100)
    == Plan { notices: [:needs_spare("a", 800), :will_retire_early("b")] }
}

test "a zone needs a key-signing key that's signing" {
  key = each(ksk("a"), ksk("a", times(0, 101)), ksk("a", times(0, 0, 100)), Key {
    ..ksk("a", times(0, 0)),
    flags: 256,
  })

  expect changes([key], 100) fails :no_key_signer
}

test "no time is set after the last that 32 bits hold" {
  end = last_key_time
  expect changes([ksk("a", times(0, end - 800)), ksk("b")], end - 800) == [("b", times(end, end))]
  expect changes([ksk("a", times(0, end - 799)), ksk("b")], end - 799) fails TooLate {}

  old_key = ksk("a", times(0, 0))
  expect changes([old_key, ksk("b", times(5, 5), ds: end - 90)], end - 9)
    == [("a", times(0, 0, end, end))]
  expect changes([old_key, ksk("b", times(5, 5), ds: end - 89)], end - 9) fails TooLate {}
}

test "no key is confirmed after the last time that 32 bits hold" {
  var keys: List<Key> = [ksk("a")]
  expect confirm(edit keys, "a", [:awaits_ds("a")], last_key_time + 1) fails TooLate {}
  expect confirm(edit keys, "a", [:awaits_ds("a")], last_key_time).size == 1
  expect keys == [ksk("a", ds: last_key_time)]
}

test "a key isn't replaced by one of another algorithm" {
  var keys: List<Key> = [ksk("a", times(0, 0), ds: 5), ksk("b", times(9, 9), ds: 20)]
  expect confirm(edit keys, "a", [], 20) fails :replaced("a", "b")
  keys[1].algorithm = 8
  expect confirm(edit keys, "a", [], 20) == []
}

// Ipub and Iret are 26 hours, Ids is 24, and the lead is 50. A key that began at 0 is due to retire
// at `end`.
fn on_weekdays(keys: [Key], now: Time, end: Time = jan(19)) -> Plan {
  rules = KskPolicy { lifetime: end, parent_delay: 0, ds_ttl: 24 * hour }
  plan(keys, weekdays(sample.lifetime), rules, now)
}

test "a spare that's due at a weekend starts on Friday, or else on Monday, and is asked for then" {
  (now, start) = each((jan(15, 10) - 1, jan(15, 10)), (jan(15, 10), jan(18, 10)))
  old_key = ksk("a", times(0, 0))
  expect on_weekdays([old_key], now).notices == [:needs_spare("a", start)]

  too_late = ksk("c", times(start + 1, none))
  expect on_weekdays([old_key, ksk("b"), too_late], now).changes
    == [Change { key: ksk("b"), times: times(start, start) }]
}

test "a spare doesn't start before its own publish time for a weekend" {
  keys = [ksk("a", times(0, 0)), ksk("b", times(jan(16), none))]
  expect on_weekdays(keys, jan(4)).changes[0].times == times(jan(16), jan(18, 10))
}

test "a spare that's due on a weekday starts then, even if the lifetime ends at a weekend" {
  expect on_weekdays([ksk("a", times(0, 0)), ksk("b")], jan(4), jan(16)).changes[0].times
    == times(jan(14, 10), jan(14, 10))
}

test "the old key goes on Monday if its waits end at a weekend, unless its file says otherwise" {
  successor = ksk("b", times(jan(4), jan(4)), ds: jan(15))
  old_key = ksk("a", each(times(0, 0), times(0, 0, jan(15, 13), jan(16, 11))))
  expect on_weekdays([old_key, successor], jan(15)).changes[0].times
    == times(0, 0, jan(18), jan(18))
  expect on_weekdays([ksk("a", times(0, 0, jan(17))), successor], jan(15)).changes[0].times
    == times(0, 0, jan(17), jan(18))
  expect on_weekdays([ksk("a", times(0, 0, jan(16), jan(17))), successor], jan(15)).changes == []
}

// Each line of three keys that start at one of two times, in which one is signing at 400. Each key
// may have retired or be set to, and may be confirmed or have a DSPublish time that's ahead.
fn for_each_line(check: fn([Key])) {
  ends: [Time?; 4] = [none, 300, 450, 2000]
  confirmations: [KeyTime?; 4] = [none, 200, 390, 401]
  var sketches = List<Key>()
  for start in [0, 100] {
    for end in ends {
      for ds in confirmations { sketches.push(ksk("", times(0, start, end), ds)) }
    }
  }

  first = Key { ..sketches[each(0..32)], name: "a" }
  for second in sketches {
    for third in sketches {
      line = [first, Key { ..second, name: "b" }, Key { ..third, name: "c" }]
      if line.any(key => key.times.stage(400) is :signing) { check(line) }
    }
  }
}

fn once_rolled(keys: [Key], planned: Plan) -> List<Key> {
  keys.map(key => Key {
    ..key,
    times: planned.changes.last_where(change => change.key == key)?.times else key.times,
  })
}

fn offers(planned: Plan) -> List<Notice> {
  planned.notices.filter(notice => notice is :awaits_ds(_))
}

test "a second run changes nothing, and offers the same keys" {
  spares: List<Key> = each([], [ksk("d")])
  for_each_line(line => {
    keys = line + spares
    first = plan(keys, sample, sample_ksk, 400)
    second = plan(once_rolled(keys, first), sample, sample_ksk, 400)
    expect second.changes == [] and offers(second) == offers(first)
  })
}

test "ds-seen accepts each key that's offered, and none that would still retire" {
  for_each_line(line => {
    planned = plan(line, sample, sample_ksk, 400)
    for at, key in line {
      var keys = copy line
      is_accepted = (confirm(edit keys, key.name, planned.notices, 400).size <= 1) catch _ { false }
      stays = once_rolled(keys, plan(keys, sample, sample_ksk, 400))[at].times.inactive is none
      if is_accepted { expect stays } else { expect keys == line }
      if planned.notices.has(:awaits_ds(key.name)) { expect is_accepted }
    }
  })
}

// A model of what resolvers see. It knows nothing of successors or waits, only of caches.

// Ipub is 4, and Iret is 4 plus the signing delay.
const zone_lag = 4

// `swap` is the operator's: it has the parent serve an offered DS in place of the one that it had.
type Step =
  | wait(Few)
  | add_spare
  | add_standby
  | retire_by_hand(which: Few, delay: Few)
  | swap
  | ds_seen(changes: Few)
  | run(changes: Few)

type Steps = List<Step> where it.size <= 60

type Story {
  policy: Policy,
  rules: KskPolicy,
  keys: List<Key> = [ksk("0", times(0, 0))],
  served: List<(Time, Text)> = [(0, "0")],  // From each time on, the parent has just that key's DS.
  now: Time = 20,
}

fn Story.new(signing_delay: Few, ds_ttl: Few) -> Story {
  Story {
    policy: Policy { ..sample, propagation_delay: 1, max_ttl: zone_lag - 1, signing_delay },
    rules: KskPolicy { lifetime: 20, parent_delay: 1, ds_ttl },
  }
}

// A resolver needs the key whose DS it holds to have signed the DNSKEY records that it holds.
// Either may be as old as its caches allow.
fn Story.has_chain_of_trust(self, at: Int) -> Bool {
  for asked_parent in at - @rules.parent_delay - @rules.ds_ttl..=at {
    name = @served.last_where(entry => entry.0 <= asked_parent)?.1 else panic("one is from 0")
    key = @keys.first_where(other => other.name == name) else panic("no key is lost")
    for asked_zone in at - zone_lag..=at {
      if not is_between(key.times.activate, asked_zone, key.times.inactive) { return false }
    }
  }

  true
}

// With no zone-signing keys, it also needs a key for the signatures on each other record.
fn Story.has_signatures(self, at: Int) -> Bool {
  for asked in at - zone_lag..=at {
    for signed in asked - @policy.signing_delay..=asked {
      for asked_keys in at - zone_lag..=at {
        is_checked = @keys.any(key => {
          is_between(key.times.activate, signed, key.times.inactive)
            and is_between(key.times.publish, max(asked, asked_keys), key.times.delete)
            and is_between(key.times.publish, asked_keys, key.times.delete)
        })

        if not is_checked { return false }
      }
    }
  }

  true
}

// The first key and its DS have reached every cache by 12.
fn Story.always_validates(self) -> Bool {
  for at in max(@now, 12)..@now + 30 {
    if not @has_chain_of_trust(at) or not @has_signatures(at) { return false }
  }

  true
}

fn Story.plan(self) -> Plan {
  if @policy.weekdays_only { return plan_in_days(@keys, @policy, @rules, @now) }
  plan(@keys, @policy, @rules, @now)
}

fn Story.offered(self) -> Text? {
  @plan().notices.filter_map(notice => if notice is :awaits_ds(name) { name } else { none }).first()
}

// A zone that's safe has to stay so after each change, since a run may stop there.
fn Story.run(edit self, most_changes: Int = 99) {
  was_safe = @always_validates()
  for change in @plan().changes.first_items(most_changes) {
    @keys[@keys.find(change.key) else panic("a change is to one of the keys")].times = change.times
    expect change.times.is_in_order() and (@always_validates() or not was_safe)
  }
}

fn Story.take_step(edit self, step: Step) {
  now = @now
  match step {
    :wait(seconds) => @now += seconds * 2
    :add_spare => @keys.push(ksk("{@keys.size}"))
    :add_standby => @keys.push(ksk("{@keys.size}", times(now, none)))
    :retire_by_hand(which, delay) => {
      retire_by_hand(edit @keys[which % @keys.size].times, delay, now)
      @run()
    }
    :swap => if @offered() is some(name) { @served.push((now, name)) }
    :ds_seen(count) => if @offered() is some(name) and @served.last()?.1 == name {
      _ = confirm(edit @keys, name, @plan().notices, now)
      @run(count % 3)
    }
    :run(count) => @run(count % 3)
  }

  expect @always_validates()
}

// The second key starts at 30, and Ids is 3.
fn validates(swapped: Time, end: Time, signing_delay: Few = 0) -> Bool {
  var story = Story(signing_delay, 2)
  story.keys = [ksk("0", times(0, 0, end, end)), ksk("1", times(30, 30))]
  story.served.push((swapped, "1"))
  story.always_validates()
}

test "the model notices each wait that's a second short" {
  expect validates(34, 37) and not validates(33, 37) and not validates(34, 36)
  expect validates(34, 41, signing_delay: 7) and not validates(34, 40, signing_delay: 7)
}

test "whatever the operator does and wherever a run stops, resolvers can validate" (
  signing_delay: Few,
  ds_ttl: Few,
  steps: Steps,
) {
  var story = Story(signing_delay, ds_ttl)
  for step in steps { story.take_step(step) }
}

test "resolvers can validate if times are kept off weekends, too" (
  signing_delay: Few,
  ds_ttl: Few,
  steps: Steps,
) {
  var story = Story(signing_delay, ds_ttl)
  story.policy.weekdays_only = true
  for step in steps { story.take_step(step) }
}

test "with spares and a prompt operator, each key signs for its lifetime and is then removed" {
  var story = Story { ..Story(each(0, 7), each(0, 7)), now: 1 }
  for _ in 0..4 { story.keys.push(ksk("{story.keys.size}")) }
  for _ in 0..100 {
    story.run()
    expect story.plan().changes.is_empty()
    story.take_step(:swap)
    story.take_step(:ds_seen(2))
    story.now += 1
  }

  for key in story.keys[..4] {
    expect or_never(key.times.inactive) - or_never(key.times.activate) == 20
    expect key.times.stage(story.now) == :removed
  }

  expect story.keys[4].times.stage(story.now) == :signing and story.served.last()?.1 == "4"
}
