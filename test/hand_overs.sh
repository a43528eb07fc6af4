#!/bin/sh
# Plans for a zone whose keys are of a real size, to see which of them may take over from another.
set -eu
. "$(dirname "$0")/common.sh"

k=Kexample.com.+013
signer='TxNCOCshNEEB4d4RumH65E/q+NfKWfoLnLZD/KR/dbhE139TDwrnj2NO f5uci/oDyCvPm13ovE+MilGmtekfBw=='
second='xc1bofGIY+H2c8Or4tXf8l7zSTvgmkgOadDnBBODvG6ds3RcKiFOswx/ 8WOYC9RxOY5OSO1zpfIQeNwJaZ4Gvg=='
third='roHS9QfCjLvIoImwwSU2To4KVsvCuQEREVdPFOdbijhzJn8J5LMQCEYm 4YkvwjKnn0vDIBGuoslbDReieqMukQ=='

signing='20261230000000 20270101000000'
retiring="$signing 20270401000000 20270502020000"
scheduled='20270330220000 20270401000000'

# new_zone [LIFETIME]
new_zone() {
  rm -rf keys
  zone=keys/example.com
  cases=0
  mkdir -p $zone
  printf '{"method": "pre-publication", "lifetime": "%s", %s}' "${1:-7776000s}" \
    '"propagation_delay": "7200s", "max_ttl": "86400s", "signing_delay": "2592000s"' \
    > $zone/policy.json
}

# add_key NAME FLAGS ALGORITHM PUBLIC_KEY [PUBLISH [ACTIVATE [INACTIVE [DELETE]]]]
add_key() {
  path=$zone/$1
  printf '; a key\nexample.com. IN DNSKEY %s 3 %s %s\n' "$2" "$3" "$4" > "$path.key"
  printf 'Private-key-format: v1.3\nAlgorithm: %s\nPrivateKey: c2Vj\n' "$3" > "$path.private"
  shift 4
  for field in Publish Activate Inactive Delete; do
    [ $# -gt 0 ] || break
    echo "$field: $1" >> "$path.private"
    shift
  done
}

plan() { run "$1" plan --keys keys --at 2027-01-07T00:00:00Z; }

# is_refused MESSAGE...
is_refused() {
  plan 1
  diff /dev/null out
  printf 'key-timing-bridge: example.com: %s\n' "$@" | diff - err
}

withdrawn="$k+11111 has no successor, so its retirement is withdrawn"

echo "a key doesn't retire if its successor's private key is lost, and no spare steps in"
new_zone
add_key $k+11111 256 13 "$signer" $retiring
add_key $k+22222 256 13 "$second"
: > $zone/$k+22222.private
add_key $k+33333 256 13 "$third"
is_refused "$k+22222.private: it has no Private-key-format" "$withdrawn"

echo "once the successor is repaired, the key retires as it would have"
new_zone
add_key $k+11111 256 13 "$signer" $signing
add_key $k+22222 256 13 "$second" $scheduled
plan 0
diff - out <<END
example.com
  $k+11111  signing
    publish   2026-12-30T00:00:00Z
    activate  2027-01-01T00:00:00Z
    inactive  2027-04-01T00:00:00Z  (new)
    delete    2027-05-02T02:00:00Z  (new)
  $k+22222  scheduled
    publish   2027-03-30T22:00:00Z
    activate  2027-04-01T00:00:00Z
END

# copy_key FROM TO
copy_key() { for part in key private; do cp "$zone/$1.$part" "$zone/$2.$part"; done; }

wrong_tag="doesn't have its DNSKEY's key tag, so it may be a copy or damaged"
twin='has the same algorithm and tag as another key'

echo "a copy of the signing key under another tag doesn't succeed it"
new_zone
add_key $k+11111 256 13 "$signer" $signing
copy_key $k+11111 $k+11112
is_refused "$k+11112 $wrong_tag"

echo "a retirement that was scheduled for such a copy is withdrawn"
add_key $k+11111 256 13 "$signer" $retiring
is_refused "$k+11112 $wrong_tag" "$withdrawn"

echo "a copy whose name only differs in case is refused, and so is the original"
new_zone
add_key $k+11111 256 13 "$signer" $signing
copy_key $k+11111 KExample.com.+013+11111
is_refused "KExample.com.+013+11111 $twin" "$k+11111 $twin"

echo "a key doesn't retire if its successor's public key was cut short"
new_zone
add_key $k+11111 256 13 "$signer" $retiring
add_key $k+22222 256 13 "${second% *}" $scheduled
is_refused "$k+22222 $wrong_tag" "$withdrawn"

# Each case is a zone of its own, and one run plans them all.
next_case() {
  cases=$((cases + 1))
  zone=keys/$cases
  mkdir $zone
  cp keys/example.com/policy.json $zone
  add_key $k+11111 256 13 "$signer" $signing
}

# A zone that's refused has no schedule, and has one of its keys named.
all_are_refused() {
  rm -r keys/example.com
  plan 1
  [ ! -s out ] || { echo "$(grep -c '^[0-9]' out) of $cases were planned: $(head out)"; exit 1; }
  [ "$(grep '^[^ ]* [0-9]*: K' err | cut -d' ' -f2 | sort -u | wc -l)" -eq $cases ]
}

echo "whatever a copy of the signing key is called, with its times or as a spare, it's refused"
new_zone
for owner in example.com. Example.com. EXAMPLE.COM. %65xample.com. %45xample%2ecom. example.com \
  example.org. example.com.old; do
  for numbers in 013+11111 013+11112 013+00000 013+76647 013+011111 13+11111 008+11111; do
    [ K$owner+$numbers != $k+11111 ] || continue
    for times in "$signing" ''; do
      next_case
      add_key K$owner+$numbers 256 13 "$signer" $times
    done
  done
done
all_are_refused

echo "wherever a spare's public key is cut, or a character is changed or added, it's refused"
new_zone
before=
after=$(echo "$second" | tr -d ' ')
while [ -n "$after" ]; do
  rest=${after#?}
  character=${after%"$rest"}
  if [ "$character" = A ]; then other=B; else other=A; fi
  # In place of padding, an A would add a zero byte, which no key tag shows.
  if [ "$character" = = ]; then other=E; fi
  for damaged in "$before" "$before;$after" "$before$rest" "$before$other$rest" \
    "$before$other$after" "$before=$after" "$before-$after" "$before($after"; do
    next_case
    add_key $k+22222 256 13 "$damaged"
  done
  before=$before$character
  after=$rest
done
all_are_refused

echo "the keys in RFC 4034 and RFC 6605 have the tags that are given there"
new_zone
add_key Kexample.com.+005+60485 256 5 "AQOeiiR0GOMYkDshWoSKz9XzfwJr1AYtsmx3TGkJaNXVbfi/2pHm822a \
J5iI9BMzNXxeYCmZDRD99WYwYqUSdjMmmAphXdvxegXd/M5+X7OrzKBa \
MbCVdFLUUh6DhweJBjEVv5f2wwjM9XzcnOf+EPbtG9DMBmADjFDc2w/r ljwvFw==" $signing
add_key Kexample.com.+005+00042 256 5 "RiELUxI0BAfeFb1v3djNgbasu1ag8qkCDCEWTRO9ApGTyhRCgH8CvOfl \
r+jniY7VLXtqr2DscdErLdoIr0kAAg=="
add_key $k+55648 257 13 "GojIhhXUN/u4v54ZQqGSnyhWJwaubCvTmeexv7bR6edbkrSqQpF64cYb \
cB7wNcP+e+MAnLr+Wi9xMWyQLc8NAA==" $signing
plan 0
diff - out <<END
example.com
  Kexample.com.+005+60485  signing
    publish   2026-12-30T00:00:00Z
    activate  2027-01-01T00:00:00Z
    inactive  2027-04-01T00:00:00Z  (new)
    delete    2027-05-02T02:00:00Z  (new)
  Kexample.com.+005+00042  scheduled
    publish   2027-03-30T22:00:00Z  (new)
    activate  2027-04-01T00:00:00Z  (new)
END

echo "a rollover may end at the last second that 32 bits can hold"
new_zone 2493520095s
add_key $k+11111 256 13 "$signer" $signing
add_key $k+22222 256 13 "$second"
plan 0
diff - out <<END
example.com
  $k+11111  signing
    publish   2026-12-30T00:00:00Z
    activate  2027-01-01T00:00:00Z
    inactive  2106-01-07T04:28:15Z  (new)
    delete    2106-02-07T06:28:15Z  (new)
  $k+22222  scheduled
    publish   2106-01-06T02:28:15Z  (new)
    activate  2106-01-07T04:28:15Z  (new)
END

echo "one that would end any later is refused, but only once there's a spare"
for lifetime in 2493520096s 36500d 2932896d; do
  new_zone $lifetime
  add_key $k+11111 256 13 "$signer" $signing
  plan 0
  has err "$k+11111 needs a spare key"
  add_key $k+22222 256 13 "$second"
  is_refused 'the rollover would end after 2106-02-07T06:28:15Z'
done

echo "a key that already has a later time is refused"
new_zone
add_key $k+11111 256 13 "$signer" $retiring
add_key $k+22222 256 13 "$second" $scheduled 21060207062816
is_refused "$k+22222.private:6: the time is after 2106-02-07T06:28:15Z" "$withdrawn"

echo "a key that's set to retire too early fails the run, even if its algorithm isn't signing"
new_zone
add_key $k+11111 256 13 "$signer" $retiring
add_key $k+22222 256 13 "$second" $scheduled
add_key Kexample.com.+008+30001 256 8 "4pKloPHHgMIFDC4JIYPlTD4tfkBXrrnHqvRFZ7eA8s/3fZ7qbpPyivKE \
46UTzWl5k8v0PV/Xn4gDoaPcClRPwg==" 20270201000000 20270203000000 20270301000000 20270501000000
add_key Kexample.com.+008+30002 256 8 "/IElB957IH1dJPELWrgbawmTpVTr8aKbhXhLO3tCbt54ZHk9OFm007GA \
sBp8Kcd/vdbkWQNOAdHLg+i6lrUdsw==" 20270228230000 20270301000000
plan 1
has err 'Kexample.com.+008+30001 is set to retire before its successor can have propagated'
diff - out <<END
example.com
  $k+11111  signing
    publish   2026-12-30T00:00:00Z
    activate  2027-01-01T00:00:00Z
    inactive  2027-04-01T00:00:00Z
    delete    2027-05-02T02:00:00Z
  Kexample.com.+008+30001  scheduled
    publish   2027-02-01T00:00:00Z
    activate  2027-02-03T00:00:00Z
    inactive  2027-03-01T00:00:00Z
    delete    2027-05-01T00:00:00Z
  Kexample.com.+008+30002  scheduled
    publish   2027-02-28T23:00:00Z
    activate  2027-03-01T00:00:00Z
  $k+22222  scheduled
    publish   2027-03-30T22:00:00Z
    activate  2027-04-01T00:00:00Z
END
