#!/bin/sh
# Plans zones that have weekdays_only, with the real C module. 2027-01-07 is a Thursday.
set -eu
. "$(dirname "$0")/common.sh"

check "a publish time goes from Sunday to Friday"
add_zone example.com weekdays_only=true
add_key zsk 11111 20261101120000 20261103120000
add_key zsk 22222
plan 0
diff - out <<END
example.com
  Kexample.com.+013+11111  signing
    publish   2026-11-01T12:00:00Z
    activate  2026-11-03T12:00:00Z
    inactive  2027-02-01T12:00:00Z  (new)
    delete    2027-03-04T14:00:00Z  (new)
  Kexample.com.+013+22222  scheduled
    publish   2027-01-29T10:00:00Z  (new)
    activate  2027-02-01T12:00:00Z  (new)
END

check "a whole hand-over goes from the weekend to Friday, but only with the setting"
short='propagation_delay=1h max_ttl=2h signing_delay=7d'
add_zone a.example $short weekdays_only=true
add_key zsk 11111 20261106120000 20261108120000
add_key zsk 22222
add_zone b.example $short weekdays_only=false
add_key zsk 11111 20261106120000 20261108120000
add_key zsk 22222
add_zone c.example $short
add_key zsk 11111 20261106120000 20261108120000
add_key zsk 22222
plan 0
diff - out <<END
a.example
  Ka.example.+013+11111  signing
    publish   2026-11-06T12:00:00Z
    activate  2026-11-08T12:00:00Z
    inactive  2027-02-05T12:00:00Z  (new)
    delete    2027-02-12T15:00:00Z  (new)
  Ka.example.+013+22222  scheduled
    publish   2027-02-05T09:00:00Z  (new)
    activate  2027-02-05T12:00:00Z  (new)
b.example
  Kb.example.+013+11111  signing
    publish   2026-11-06T12:00:00Z
    activate  2026-11-08T12:00:00Z
    inactive  2027-02-06T12:00:00Z  (new)
    delete    2027-02-13T15:00:00Z  (new)
  Kb.example.+013+22222  scheduled
    publish   2027-02-06T09:00:00Z  (new)
    activate  2027-02-06T12:00:00Z  (new)
c.example
  Kc.example.+013+11111  signing
    publish   2026-11-06T12:00:00Z
    activate  2026-11-08T12:00:00Z
    inactive  2027-02-06T12:00:00Z  (new)
    delete    2027-02-13T15:00:00Z  (new)
  Kc.example.+013+22222  scheduled
    publish   2027-02-06T09:00:00Z  (new)
    activate  2027-02-06T12:00:00Z  (new)
END

check "with double signatures, a hand-over goes from the weekend to Friday"
short='max_ttl=22h signing_delay=13d'
add_zone example.com method=double-signature $short weekdays_only=true
add_key zsk 11111 20261114063000 20261116063000
add_key zsk 22222
plan 0
diff - out <<END
example.com
  Kexample.com.+013+11111  signing
    publish   2026-11-14T06:30:00Z
    activate  2026-11-16T06:30:00Z
    inactive  2027-02-12T06:30:00Z  (new)
    delete    2027-02-12T06:30:00Z  (new)
  Kexample.com.+013+22222  scheduled
    publish   2027-01-29T06:30:00Z  (new)
    activate  2027-01-29T06:30:00Z  (new)
END

check "the weekend is from Saturday's first second through Sunday's last"
add_zone a.example ksk=365d weekdays_only=true
add_key ksk 33333 20260216015959 20260216015959
add_key ksk 44444
add_zone b.example ksk=365d weekdays_only=true
add_key ksk 33333 20260216020000 20260216020000
add_key ksk 44444
add_zone c.example ksk=365d weekdays_only=true
add_key ksk 33333 20260218015959 20260218015959
add_key ksk 44444
add_zone d.example ksk=365d weekdays_only=true
add_key ksk 33333 20260218020000 20260218020000
add_key ksk 44444
plan 0
diff - out <<END
a.example
  Ka.example.+013+33333  signing  (key-signing)
    publish   2026-02-16T01:59:59Z
    activate  2026-02-16T01:59:59Z
  Ka.example.+013+44444  scheduled  (key-signing)
    publish   2027-01-15T23:59:59Z  (new)
    activate  2027-01-15T23:59:59Z  (new)
b.example
  Kb.example.+013+33333  signing  (key-signing)
    publish   2026-02-16T02:00:00Z
    activate  2026-02-16T02:00:00Z
  Kb.example.+013+44444  scheduled  (key-signing)
    publish   2027-01-15T00:00:00Z  (new)
    activate  2027-01-15T00:00:00Z  (new)
c.example
  Kc.example.+013+33333  signing  (key-signing)
    publish   2026-02-18T01:59:59Z
    activate  2026-02-18T01:59:59Z
  Kc.example.+013+44444  scheduled  (key-signing)
    publish   2027-01-15T23:59:59Z  (new)
    activate  2027-01-15T23:59:59Z  (new)
d.example
  Kd.example.+013+33333  signing  (key-signing)
    publish   2026-02-18T02:00:00Z
    activate  2026-02-18T02:00:00Z
  Kd.example.+013+44444  scheduled  (key-signing)
    publish   2027-01-18T00:00:00Z  (new)
    activate  2027-01-18T00:00:00Z  (new)
END

check "a time goes to Monday once that time on Friday has gone"
add_zone a.example ksk=365d weekdays_only=true
add_key ksk 33333 20260209120000 20260209120000
add_key ksk 44444
add_zone b.example ksk=365d weekdays_only=true
add_key ksk 33333 20260210200000 20260210200000
add_key ksk 44444
plan 0 2027-01-08T15:00:00Z
diff - out <<END
a.example
  Ka.example.+013+33333  signing  (key-signing)
    publish   2026-02-09T12:00:00Z
    activate  2026-02-09T12:00:00Z
  Ka.example.+013+44444  scheduled  (key-signing)
    publish   2027-01-11T10:00:00Z  (new)
    activate  2027-01-11T10:00:00Z  (new)
b.example
  Kb.example.+013+33333  signing  (key-signing)
    publish   2026-02-10T20:00:00Z
    activate  2026-02-10T20:00:00Z
  Kb.example.+013+44444  scheduled  (key-signing)
    publish   2027-01-08T18:00:00Z  (new)
    activate  2027-01-08T18:00:00Z  (new)
END

check "times in the files stay, and a spare is asked for by Friday"
add_zone a.example weekdays_only=true
add_key zsk 11111 20261107120000 20261109120000 20270207120000 20270314120000
add_key zsk 22222 20270206100000 20270207120000
add_zone b.example weekdays_only=true
add_key zsk 11111 20261101120000 20261103120000
plan 0 2027-01-10T08:00:00Z
has err 'by 2027-01-29T10:00:00Z'
diff - out <<END
a.example
  Ka.example.+013+11111  signing
    publish   2026-11-07T12:00:00Z
    activate  2026-11-09T12:00:00Z
    inactive  2027-02-07T12:00:00Z
    delete    2027-03-14T12:00:00Z
  Ka.example.+013+22222  scheduled
    publish   2027-02-06T10:00:00Z
    activate  2027-02-07T12:00:00Z
b.example
  Kb.example.+013+11111  signing
    publish   2026-11-01T12:00:00Z
    activate  2026-11-03T12:00:00Z
END

check "a value that isn't true or false refuses the policy"
add_zone a.example weekdays_only='"yes"'
add_key zsk 11111 20261101120000 20261103120000
add_key zsk 22222
add_zone b.example weekdays_only=true
add_key zsk 11111 20261102120000 20261104120000
add_key zsk 22222
plan 1
has err 'policy.json'
diff - out <<END
b.example
  Kb.example.+013+11111  signing
    publish   2026-11-02T12:00:00Z
    activate  2026-11-04T12:00:00Z
    inactive  2027-02-02T12:00:00Z  (new)
    delete    2027-03-05T14:00:00Z  (new)
  Kb.example.+013+22222  scheduled
    publish   2027-02-01T10:00:00Z  (new)
    activate  2027-02-02T12:00:00Z  (new)
END

check "roll saves a Friday for a lifetime that ends on Saturday, 2 January 2100"
add_zone example.com lifetime=47483d weekdays_only=true
add_key zsk 11111 19700101000000 19700101000000
add_key zsk 22222
run 0 roll --keys keys
has $zone/$k+11111.private 'Inactive: 21000101000000'
has $zone/$k+22222.private 'Publish: 20991230220000'
