#!/bin/sh
# Plans for zones that have retired zone-signing keys, to see when those are removed.
set -eu
. "$(dirname "$0")/common.sh"

zone=keys/example.com
k=Kexample.com.+013

public_key() {
  case $1 in
    11111) echo TxNCOCshNEEB4d4RumH65E/q+NfKWfoLnLZD/KR/dbhE139TDwrnj2NO \
      f5uci/oDyCvPm13ovE+MilGmtekfBw== ;;
    22222) echo xc1bofGIY+H2c8Or4tXf8l7zSTvgmkgOadDnBBODvG6ds3RcKiFOswx/ \
      8WOYC9RxOY5OSO1zpfIQeNwJaZ4Gvg== ;;
    33333) echo roHS9QfCjLvIoImwwSU2To4KVsvCuQEREVdPFOdbijhzJn8J5LMQCEYm \
      4YkvwjKnn0vDIBGuoslbDReieqMukQ== ;;
    44444) echo TFOu098w7lR4tCQZtHLiLhsvRqzfZQLriIAB39Ymjl39b4pxSMG4QgLZ \
      5KEQj4Xxy8ugdkj0TpSKTrLSExcffw== ;;
  esac
}

# new_zone METHOD LIFETIME SIGNING_DELAY WEEKDAYS_ONLY
new_zone() {
  rm -rf keys
  mkdir -p $zone
  printf '{"method": "%s", "lifetime": "%s", "signing_delay": "%s", "weekdays_only": %s, %s}' \
    "$@" '"propagation_delay": "2h", "max_ttl": "1d"' > $zone/policy.json
}

# add_key TAG [PUBLISH [ACTIVATE [INACTIVE [DELETE]]]], each as YYYYMMDDHH
add_key() {
  path=$zone/$k+$1
  printf '; a key\nexample.com. IN DNSKEY 256 3 13 %s\n' "$(public_key "$1")" > "$path.key"
  printf 'Private-key-format: v1.3\nAlgorithm: 13\nPrivateKey: c2Vj\n' > "$path.private"
  shift
  for field in Publish Activate Inactive Delete; do
    [ $# -gt 0 ] || break
    echo "$field: ${1}0000" >> "$path.private"
    shift
  done
}

plan() { run "$1" plan --keys keys --at "$2"; }

echo "a key's removal stays when its successor retires"
new_zone pre-publication 30d 28d true
add_key 11111 2027010100 2027010800 2027020500 2027030802
add_key 22222 2027020322 2027020500 2027030500 2027040502
add_key 33333 2027030322 2027030500
add_key 44444
plan 0 2027-03-05T03:00:00Z
diff - out <<END
example.com
  $k+11111  retired
    publish   2027-01-01T00:00:00Z
    activate  2027-01-08T00:00:00Z
    inactive  2027-02-05T00:00:00Z
    delete    2027-03-08T02:00:00Z
  $k+22222  retired
    publish   2027-02-03T22:00:00Z
    activate  2027-02-05T00:00:00Z
    inactive  2027-03-05T00:00:00Z
    delete    2027-04-05T02:00:00Z
  $k+33333  signing
    publish   2027-03-03T22:00:00Z
    activate  2027-03-05T00:00:00Z
    inactive  2027-04-02T00:00:00Z  (new)
    delete    2027-05-03T02:00:00Z  (new)
  $k+44444  scheduled
    publish   2027-03-31T22:00:00Z  (new)
    activate  2027-04-02T00:00:00Z  (new)
END

echo "one that's too soon only gets the wait from its own retirement"
new_zone pre-publication 90d 30d false
add_key 11111 2026090100 2026091000 2026120900 2027010800
add_key 22222 2026120700 2026120900 2027010500 2027020502
add_key 33333 2027010300 2027010500
plan 0 2027-01-07T00:00:00Z
has err "needs a spare"
diff - out <<END
example.com
  $k+11111  retired
    publish   2026-09-01T00:00:00Z
    activate  2026-09-10T00:00:00Z
    inactive  2026-12-09T00:00:00Z
    delete    2027-01-09T02:00:00Z  (was 2027-01-08T00:00:00Z)
  $k+22222  retired
    publish   2026-12-07T00:00:00Z
    activate  2026-12-09T00:00:00Z
    inactive  2027-01-05T00:00:00Z
    delete    2027-02-05T02:00:00Z
  $k+33333  signing
    publish   2027-01-03T00:00:00Z
    activate  2027-01-05T00:00:00Z
END

echo "a break in signing starts the wait again"
new_zone pre-publication 90d 30d false
add_key 11111 2026090100 2026091000 2026120900 2027010902
add_key 22222 2026120700 2026120900 2026121000 2027011002
add_key 33333 2026121800 2026122000
plan 1 2027-01-07T00:00:00Z
has err "$k+22222"
diff - out <<END
example.com
  $k+11111  retired
    publish   2026-09-01T00:00:00Z
    activate  2026-09-10T00:00:00Z
    inactive  2026-12-09T00:00:00Z
    delete    2027-01-20T02:00:00Z  (was 2027-01-09T02:00:00Z)
  $k+22222  retired
    publish   2026-12-07T00:00:00Z
    activate  2026-12-09T00:00:00Z
    inactive  2026-12-10T00:00:00Z
    delete    2027-01-20T02:00:00Z  (was 2027-01-10T02:00:00Z)
  $k+33333  signing
    publish   2026-12-18T00:00:00Z
    activate  2026-12-20T00:00:00Z
END

echo "with double signatures, a removal that went to Monday stays there once the key has retired"
new_zone double-signature 90d 30d true
add_key 11111 2026120100 2026120100 2027021312 2027021512
add_key 22222 2027011310 2027011310
plan 0 2027-02-14T12:00:00Z
grep -qx '    delete    2027-02-15T12:00:00Z' out
