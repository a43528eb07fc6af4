#!/bin/sh
# Plans for zones that have retired zone-signing keys, to see when those are removed.
set -eu
. "$(dirname "$0")/common.sh"

check "a key's removal stays when its successor retires"
add_zone example.com lifetime=30d signing_delay=28d weekdays_only=true
add_key zsk 11111 20270101000000 20270108000000 20270205000000 20270308020000
add_key zsk 22222 20270203220000 20270205000000 20270305000000 20270405020000
add_key zsk 33333 20270303220000 20270305000000
add_key zsk 44444
plan 0 2027-03-05T03:00:00Z
diff - out <<END
example.com
  $k+11111  retired
    publish   2027-01-01T00:00:00Z
    activate  2027-01-08T00:00:00Z
    inactive  2027-02-05T00:00:00Z
    delete    2027-03-08T02:00:00Z
  $k+22222  retired
    publish   2027-02-03T22:00:00Z
    activate  2027-02-05T00:00:00Z
    inactive  2027-03-05T00:00:00Z
    delete    2027-04-05T02:00:00Z
  $k+33333  signing
    publish   2027-03-03T22:00:00Z
    activate  2027-03-05T00:00:00Z
    inactive  2027-04-02T00:00:00Z  (new)
    delete    2027-05-03T02:00:00Z  (new)
  $k+44444  scheduled
    publish   2027-03-31T22:00:00Z  (new)
    activate  2027-04-02T00:00:00Z  (new)
END

check "a removal that's too soon only gets the wait from its own retirement"
add_zone example.com weekdays_only=false
add_key zsk 11111 20260901000000 20260910000000 20261209000000 20270108000000
add_key zsk 22222 20261207000000 20261209000000 20270105000000 20270205020000
add_key zsk 33333 20270103000000 20270105000000
plan 0
has err "needs a spare"
diff - out <<END
example.com
  $k+11111  retired
    publish   2026-09-01T00:00:00Z
    activate  2026-09-10T00:00:00Z
    inactive  2026-12-09T00:00:00Z
    delete    2027-01-09T02:00:00Z  (was 2027-01-08T00:00:00Z)
  $k+22222  retired
    publish   2026-12-07T00:00:00Z
    activate  2026-12-09T00:00:00Z
    inactive  2027-01-05T00:00:00Z
    delete    2027-02-05T02:00:00Z
  $k+33333  signing
    publish   2027-01-03T00:00:00Z
    activate  2027-01-05T00:00:00Z
END

check "a break in signing starts the wait again"
add_zone example.com weekdays_only=false
add_key zsk 11111 20260901000000 20260910000000 20261209000000 20270109020000
add_key zsk 22222 20261207000000 20261209000000 20261210000000 20270110020000
add_key zsk 33333 20261218000000 20261220000000
plan 1
has err "$k+22222"
diff - out <<END
example.com
  $k+11111  retired
    publish   2026-09-01T00:00:00Z
    activate  2026-09-10T00:00:00Z
    inactive  2026-12-09T00:00:00Z
    delete    2027-01-20T02:00:00Z  (was 2027-01-09T02:00:00Z)
  $k+22222  retired
    publish   2026-12-07T00:00:00Z
    activate  2026-12-09T00:00:00Z
    inactive  2026-12-10T00:00:00Z
    delete    2027-01-20T02:00:00Z  (was 2027-01-10T02:00:00Z)
  $k+33333  signing
    publish   2026-12-18T00:00:00Z
    activate  2026-12-20T00:00:00Z
END

check "with double signatures, a removal that went to Monday stays there once the key has retired"
add_zone example.com method=double-signature weekdays_only=true
add_key zsk 11111 20261201000000 20261201000000 20270213120000 20270215120000
add_key zsk 22222 20270113100000 20270113100000
plan 0 2027-02-14T12:00:00Z
grep -qx '    delete    2027-02-15T12:00:00Z' out

check "with double signatures, a wait runs from when a later key that isn't removed began to sign"
add_zone a.example method=double-signature
add_key zsk 11111 20260901000000 20260901000000 20270105000000
add_key zsk 22222 20261220000000 20261220000000
add_zone b.example method=double-signature
add_key zsk 11111 20260901000000 20260901000000 20270105000000
add_key zsk 22222 20261210000000 20261210000000 20270106000000 20270106000000
add_key zsk 33333 20261228000000 20261228000000
plan 0
has err 'needs a spare'
diff - out <<END
a.example
  Ka.example.+013+11111  retired
    publish   2026-09-01T00:00:00Z
    activate  2026-09-01T00:00:00Z
    inactive  2027-01-05T00:00:00Z
    delete    2027-01-20T02:00:00Z  (new)
  Ka.example.+013+22222  signing
    publish   2026-12-20T00:00:00Z
    activate  2026-12-20T00:00:00Z
b.example
  Kb.example.+013+11111  retired
    publish   2026-09-01T00:00:00Z
    activate  2026-09-01T00:00:00Z
    inactive  2027-01-05T00:00:00Z
    delete    2027-01-28T02:00:00Z  (new)
  Kb.example.+013+22222  removed
  Kb.example.+013+33333  signing
    publish   2026-12-28T00:00:00Z
    activate  2026-12-28T00:00:00Z
END

check "a break in signing restarts a wait that was already over"
add_zone a.example
add_key zsk 11111 20260601000000 20260603000000 20260901000000 20270110000000
add_key zsk 22222 20260830000000 20260901000000 20261218000000 20261219000000
add_key zsk 33333 20261210000000 20261220000000
plan 0
has err 'needs a spare'
diff - out <<END
a.example
  Ka.example.+013+11111  retired
    publish   2026-06-01T00:00:00Z
    activate  2026-06-03T00:00:00Z
    inactive  2026-09-01T00:00:00Z
    delete    2027-01-20T02:00:00Z  (was 2027-01-10T00:00:00Z)
  Ka.example.+013+22222  removed
  Ka.example.+013+33333  signing
    publish   2026-12-10T00:00:00Z
    activate  2026-12-20T00:00:00Z
END
