#!/bin/sh
# Plans for a zone whose keys are of a real size, to see which of them may take over from another.
set -eu
. "$(dirname "$0")/common.sh"

signing='20261230000000 20270101000000'
retiring="$signing 20270401000000 20270502020000"
scheduled='20270330220000 20270401000000'

# is_refused MESSAGE...
is_refused() {
  plan 1
  diff /dev/null out
  printf 'key-timing-bridge: example.com: %s\n' "$@" | diff - err
}

withdrawn="Kexample.com.+013+11111 has no successor, so its retirement is withdrawn"

check "a key doesn't retire if its successor's private key is lost, and no spare steps in"
add_zone example.com
add_key zsk 11111 $retiring
add_key zsk 22222
: > $zone/$k+22222.private
add_key zsk 33333
is_refused "$k+22222.private: it has no Private-key-format" "$withdrawn"

check "once a successor is repaired, the key retires as it would have"
add_zone example.com
add_key zsk 11111 $signing
add_key zsk 22222 $scheduled
plan 0
diff - out <<END
example.com
  $k+11111  signing
    publish   2026-12-30T00:00:00Z
    activate  2027-01-01T00:00:00Z
    inactive  2027-04-01T00:00:00Z  (new)
    delete    2027-05-02T02:00:00Z  (new)
  $k+22222  scheduled
    publish   2027-03-30T22:00:00Z
    activate  2027-04-01T00:00:00Z
END

# copy_key FROM TO
copy_key() { for part in key private; do cp "$zone/$1.$part" "$zone/$2.$part"; done; }

wrong_tag="doesn't have its DNSKEY's key tag, so it may be a copy or damaged"
twin='has the same algorithm and tag as another key'

check "a copy of the signing key under another tag doesn't succeed it"
add_zone example.com
add_key zsk 11111 $signing
copy_key $k+11111 $k+11112
is_refused "$k+11112 $wrong_tag"

check "a retirement that was scheduled for a copy of the signing key is withdrawn"
add_zone example.com
add_key zsk 11111 $signing
copy_key $k+11111 $k+11112
add_key zsk 11111 $retiring
is_refused "$k+11112 $wrong_tag" "$withdrawn"

check "a copy whose name only differs in case is refused, and so is the original"
add_zone example.com
add_key zsk 11111 $signing
copy_key $k+11111 KExample.com.+013+11111
is_refused "KExample.com.+013+11111 $twin" "$k+11111 $twin"

check "a key doesn't retire if its successor's public key was cut short"
add_zone example.com
add_key zsk 11111 $retiring
add_key zsk 22222 $scheduled
whole=$(dnskey zsk 22222)
set_record $k+22222 "$owner ${whole% *}"
is_refused "$k+22222 $wrong_tag" "$withdrawn"

# Each case is a zone of its own, and one run plans them all.
next_case() {
  cases=$((cases + 1))
  add_zone $cases owner=example.com.
  add_key zsk 11111 $signing
}

# A zone that's refused has no schedule, and has one of its keys named.
all_are_refused() {
  plan 1
  [ ! -s out ] || { echo "$(grep -c '^[0-9]' out) of $cases were planned: $(head out)"; exit 1; }
  [ "$(grep '^[^ ]* [0-9]*: K' err | cut -d' ' -f2 | sort -u | wc -l)" -eq $cases ]
}

check "whatever a copy of the signing key is called, with its times or as a spare, it's refused"
cases=0
for spelled in example.com. Example.com. EXAMPLE.COM. %65xample.com. %45xample%2ecom. example.com \
  example.org. example.com.old; do
  for numbers in 013+11111 013+11112 013+00000 013+76647 013+011111 13+11111 008+11111; do
    name=K$spelled+$numbers
    [ $name != Kexample.com.+013+11111 ] || continue
    for times in "$signing" ''; do
      next_case
      copy_key $k+11111 $name
      private_file zsk $times > $zone/$name.private
    done
  done
done
all_are_refused

check "wherever a spare's public key is cut, or a character is changed or added, it's refused"
cases=0
before=
after=$(public_key zsk 22222 | tr -d ' ')
while [ -n "$after" ]; do
  rest=${after#?}
  character=${after%"$rest"}
  if [ "$character" = A ]; then other=B; else other=A; fi
  # In place of padding, an A would add a zero byte, which no key tag shows.
  if [ "$character" = = ]; then other=E; fi
  for damaged in "$before" "$before;$after" "$before$rest" "$before$other$rest" \
    "$before$other$after" "$before=$after" "$before-$after" "$before($after"; do
    next_case
    add_key zsk 22222
    set_record $k+22222 "$owner IN DNSKEY 256 3 13 $damaged"
  done
  before=$before$character
  after=$rest
done
all_are_refused

check "the keys in RFC 4034 and RFC 6605 have the tags that are given there"
add_zone example.com
add_key rsasha1 60485 $signing
add_key rsasha1 00042
add_key ksk 55648 $signing
plan 0
diff - out <<END
example.com
  Kexample.com.+005+60485  signing
    publish   2026-12-30T00:00:00Z
    activate  2027-01-01T00:00:00Z
    inactive  2027-04-01T00:00:00Z  (new)
    delete    2027-05-02T02:00:00Z  (new)
  Kexample.com.+005+00042  scheduled
    publish   2027-03-30T22:00:00Z  (new)
    activate  2027-04-01T00:00:00Z  (new)
END

check "a rollover may end at the last second that 32 bits can hold"
add_zone example.com lifetime=2493520095s
add_key zsk 11111 $signing
add_key zsk 22222
plan 0
diff - out <<END
example.com
  $k+11111  signing
    publish   2026-12-30T00:00:00Z
    activate  2027-01-01T00:00:00Z
    inactive  2106-01-07T04:28:15Z  (new)
    delete    2106-02-07T06:28:15Z  (new)
  $k+22222  scheduled
    publish   2106-01-06T02:28:15Z  (new)
    activate  2106-01-07T04:28:15Z  (new)
END

check "a rollover that would end after 2106 is refused, but only once there's a spare"
for lifetime in 2493520096s 36500d 2932896d; do
  rm -rf keys
  add_zone example.com lifetime=$lifetime
  add_key zsk 11111 $signing
  plan 0
  has err "$k+11111 needs a spare key"
  add_key zsk 22222
  is_refused 'the rollover would end after 2106-02-07T06:28:15Z'
done

check "a key that already has a time after 2106 is refused"
add_zone example.com
add_key zsk 11111 $retiring
add_key zsk 22222 $scheduled 21060207062816
is_refused "$k+22222.private:6: the time is after 2106-02-07T06:28:15Z" "$withdrawn"

check "a key that's set to retire too early fails the run, even if its algorithm isn't signing"
add_zone example.com
add_key zsk 11111 $retiring
add_key zsk 22222 $scheduled
add_key rsa 30001 20270201000000 20270203000000 20270301000000 20270501000000
add_key rsa 30002 20270228230000 20270301000000
plan 1
has err 'Kexample.com.+008+30001 is set to retire before its successor can have propagated'
diff - out <<END
example.com
  $k+11111  signing
    publish   2026-12-30T00:00:00Z
    activate  2027-01-01T00:00:00Z
    inactive  2027-04-01T00:00:00Z
    delete    2027-05-02T02:00:00Z
  Kexample.com.+008+30001  scheduled
    publish   2027-02-01T00:00:00Z
    activate  2027-02-03T00:00:00Z
    inactive  2027-03-01T00:00:00Z
    delete    2027-05-01T00:00:00Z
  Kexample.com.+008+30002  scheduled
    publish   2027-02-28T23:00:00Z
    activate  2027-03-01T00:00:00Z
  $k+22222  scheduled
    publish   2027-03-30T22:00:00Z
    activate  2027-04-01T00:00:00Z
END

check "a zone with a key that's out of order doesn't hold up the next"
add_zone a.example
add_key zsk 11111 20261230000000 20270101000000
add_key zsk 22222 20270302000000 20270301000000
add_zone b.example
add_key zsk 11111 20261230000000 20270101000000
add_key zsk 22222
plan 1
has err 'out of order'
diff - out <<END
b.example
  Kb.example.+013+11111  signing
    publish   2026-12-30T00:00:00Z
    activate  2027-01-01T00:00:00Z
    inactive  2027-04-01T00:00:00Z  (new)
    delete    2027-05-02T02:00:00Z  (new)
  Kb.example.+013+22222  scheduled
    publish   2027-03-30T22:00:00Z  (new)
    activate  2027-04-01T00:00:00Z  (new)
END

check "a rollover that starts late waits in full by either method, and with no spare is overdue"
add_zone a.example
add_key zsk 11111 20260801000000 20260901000000
add_key zsk 22222
add_zone b.example method=double-signature
add_key zsk 11111 20260801000000 20260901000000
add_key zsk 22222
add_zone c.example
add_key zsk 11111 20260801000000 20260901000000
plan 1
has err 'overdue'
diff - out <<END
a.example
  Ka.example.+013+11111  signing
    publish   2026-08-01T00:00:00Z
    activate  2026-09-01T00:00:00Z
    inactive  2027-01-08T02:00:01Z  (new)
    delete    2027-02-08T04:00:01Z  (new)
  Ka.example.+013+22222  scheduled
    publish   2027-01-07T00:00:01Z  (new)
    activate  2027-01-08T02:00:01Z  (new)
b.example
  Kb.example.+013+11111  signing
    publish   2026-08-01T00:00:00Z
    activate  2026-09-01T00:00:00Z
    inactive  2027-02-07T02:00:01Z  (new)
    delete    2027-02-07T02:00:01Z  (new)
  Kb.example.+013+22222  scheduled
    publish   2027-01-07T00:00:01Z  (new)
    activate  2027-01-07T00:00:01Z  (new)
c.example
  Kc.example.+013+11111  signing
    publish   2026-08-01T00:00:00Z
    activate  2026-09-01T00:00:00Z
END

check "a standby key is chosen if it's in time, and otherwise the oldest spare with no times"
add_zone a.example
add_key zsk 10000 20260701000000 20260801000000 20261101000000 20261205000000
add_key zsk 11111 20261030000000 20261101000000
add_key zsk 22222 Created=20261202000000
add_key zsk 33333 Created=20261201000000
add_key zsk 44444 20270128220000
add_zone b.example
add_key zsk 10000 20260701000000 20260801000000 20261101000000 20261205000000
add_key zsk 11111 20261030000000 20261101000000
add_key zsk 22222 Created=20261202000000
add_key zsk 33333 Created=20261201000000
add_key zsk 44444 20270128220001
plan 0
diff - out <<END
a.example
  Ka.example.+013+10000  removed
  Ka.example.+013+11111  signing
    publish   2026-10-30T00:00:00Z
    activate  2026-11-01T00:00:00Z
    inactive  2027-01-30T00:00:00Z  (new)
    delete    2027-03-02T02:00:00Z  (new)
  Ka.example.+013+44444  scheduled
    publish   2027-01-28T22:00:00Z
    activate  2027-01-30T00:00:00Z  (new)
  Ka.example.+013+22222  spare
  Ka.example.+013+33333  spare
b.example
  Kb.example.+013+10000  removed
  Kb.example.+013+11111  signing
    publish   2026-10-30T00:00:00Z
    activate  2026-11-01T00:00:00Z
    inactive  2027-01-30T00:00:00Z  (new)
    delete    2027-03-02T02:00:00Z  (new)
  Kb.example.+013+33333  scheduled
    publish   2027-01-28T22:00:00Z  (new)
    activate  2027-01-30T00:00:00Z  (new)
  Kb.example.+013+22222  spare
  Kb.example.+013+44444  scheduled
    publish   2027-01-28T22:00:01Z
END
