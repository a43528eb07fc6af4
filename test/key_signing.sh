#!/bin/sh
# Rolls key-signing keys of a real size, with the real C module.
set -eu
. "$(dirname "$0")/common.sh"
. "$(dirname "$0")/dnskeys.sh"

zone=keys/example.net
k=Kexample.net.+013
ksk='"ksk": {"lifetime": "365d", "parent_delay": "1h", "ds_ttl": "1d"}'

# set_policy SIGNING_DELAY [KSK]
set_policy() {
  printf '{"method": "pre-publication", "lifetime": "90d", %s, "signing_delay": "%s"%s}' \
    '"propagation_delay": "2h", "max_ttl": "1d"' "$1" "${2:+, $2}" > $zone/policy.json
}

new_zone() {
  rm -rf keys
  mkdir -p $zone
  set_policy 30d "$ksk"
}

# 55648 is RFC 6605's example, and this is the DS record that's given there.
ds='IN DS 55648 13 2 B4C8C1FE2E7477127B27115656AD6256F424625BF5C1E2770CE6D6E37DF61D17'

# private_file [PUBLISH [ACTIVATE [INACTIVE [DELETE]]]], each as YYYYMMDD
private_file() {
  printf 'Private-key-format: v1.3\nAlgorithm: 13\nPrivateKey: c2Vj\n'
  for field in Publish Activate Inactive Delete; do
    [ $# -gt 0 ] || break
    echo "$field: ${1}000000"
    shift
  done
}

# add_key TAG [DATE...]
add_key() {
  path=$zone/$k+$1
  printf '; a key\nexample.net. IN DNSKEY %s\n' "$(dnskey "$1")" > "$path.key"
  shift
  private_file "$@" > "$path.private"
}

confirm() { echo "DSPublish: $2" >> "$zone/$k+$1.private"; }
plan() { run "$1" plan --keys keys --at "${2:-2027-01-07T00:00:00Z}"; }

echo "a spare is scheduled the lead ahead, and key-signing keys are shown last"
new_zone
add_key 11111 20261230 20270101
add_key 22222
add_key 33333 20260601 20260601
add_key 55648
plan 0
diff - out <<END
example.net
  $k+11111  signing
    publish   2026-12-30T00:00:00Z
    activate  2027-01-01T00:00:00Z
    inactive  2027-04-01T00:00:00Z  (new)
    delete    2027-05-02T02:00:00Z  (new)
  $k+22222  scheduled
    publish   2027-03-30T22:00:00Z  (new)
    activate  2027-04-01T00:00:00Z  (new)
  $k+33333  signing  (key-signing)
    publish   2026-06-01T00:00:00Z
    activate  2026-06-01T00:00:00Z
  $k+55648  scheduled  (key-signing)
    publish   2027-04-30T22:00:00Z  (new)
    activate  2027-04-30T22:00:00Z  (new)
END

echo "a DSPublish that's damaged only matters in a key-signing key, and only with ksk"
cp out expected
confirm 11111 soon
plan 0
diff expected out
confirm 33333 soon
plan 1
has err "$k+33333.private:6: the time isn't a valid"
set_policy 30d
plan 0
head -9 expected | diff - out

echo "a DS is offered from the second that its key has signed for Ipub, with its owner as spelled"
new_zone
add_key 33333 20260201 20260201
add_key 55648 20270105 20270105
add_key 44444
echo "Example.NET. IN DNSKEY $(dnskey 55648)" > $zone/$k+55648.key
cat > expected <<END
example.net
  $k+33333  signing  (key-signing)
    publish   2026-02-01T00:00:00Z
    activate  2026-02-01T00:00:00Z
  $k+55648  signing  (key-signing)
    publish   2027-01-05T00:00:00Z
    activate  2027-01-05T00:00:00Z
    submit    Example.NET. $ds
  $k+44444  spare  (key-signing)
END
plan 0 2027-01-06T01:59:59Z
grep -v submit expected | diff - out
plan 1 2027-01-06T02:00:00Z
diff expected out
has err "$k+55648 is ready: submit its DS"

echo "once the successor is confirmed, the old key gets its times, and so does the next spare"
new_zone
set_policy 1h "$ksk"
add_key 33333 20260101 20260101
add_key 55648 20270101 20270101
confirm 55648 20270106120000
add_key 44444
plan 0
diff - out <<END
example.net
  $k+33333  signing  (key-signing)
    publish   2026-01-01T00:00:00Z
    activate  2026-01-01T00:00:00Z
    inactive  2027-01-07T13:00:00Z  (new)
    delete    2027-01-07T13:00:00Z  (new)
  $k+55648  signing  (key-signing)
    publish   2027-01-01T00:00:00Z
    activate  2027-01-01T00:00:00Z
    ds-seen   2027-01-06T12:00:00Z
  $k+44444  scheduled  (key-signing)
    publish   2027-12-29T21:00:00Z  (new)
    activate  2027-12-29T21:00:00Z  (new)
END

echo "a retirement that's too early is postponed, and a later removal is kept"
new_zone
add_key 33333 20260101 20260101 20270110 20270301
add_key 55648 20270101 20270101
confirm 55648 20270104000000
plan 0
has err "$k+55648 needs a spare"
diff - out <<END
example.net
  $k+33333  signing  (key-signing)
    publish   2026-01-01T00:00:00Z
    activate  2026-01-01T00:00:00Z
    inactive  2027-02-01T02:00:00Z  (was 2027-01-10T00:00:00Z)
    delete    2027-03-01T00:00:00Z
  $k+55648  signing  (key-signing)
    publish   2027-01-01T00:00:00Z
    activate  2027-01-01T00:00:00Z
    ds-seen   2027-01-04T00:00:00Z
END

withdrawn="$k+33333 has no successor, so its retirement is withdrawn"

echo "a DSPublish time that's ahead confirms nothing, so the retirement is withdrawn"
new_zone
add_key 33333 20260101 20260101 20270301 20270301
add_key 55648 20270101 20270101
confirm 55648 20270108000000
plan 1
has err "$withdrawn"
diff - out <<END
example.net
  $k+33333  signing  (key-signing)
    publish   2026-01-01T00:00:00Z
    activate  2026-01-01T00:00:00Z
    inactive  never  (was 2027-03-01T00:00:00Z)
    delete    never  (was 2027-03-01T00:00:00Z)
  $k+55648  signing  (key-signing)
    publish   2027-01-01T00:00:00Z
    activate  2027-01-01T00:00:00Z
    submit    example.net. $ds
END

echo "it's withdrawn while a key is refused, too"
add_key 55648 20270101 20270101
add_key 44444
: > $zone/$k+44444.private
plan 1
diff /dev/null out
has err "$withdrawn"

echo "so is the retirement of a confirmed key, if only an earlier one would be left"
new_zone
add_key 33333 20260201 20260201 20270201 20270201
confirm 33333 20260205000000
add_key 44444 20261231 20261231 20270120 20270120
confirm 44444 20270104000000
add_key 55555
: > $zone/$k+55555.private
plan 1
diff /dev/null out
has err "$withdrawn"
has err "$k+44444 has no successor, so its retirement is withdrawn"

echo "a key isn't offered once a later one is confirmed"
new_zone
add_key 33333 20260201 20260201
add_key 44444 20261128 20261128
add_key 55555 20261218 20261218
confirm 55555 20270106000000
plan 0
diff /dev/null err
diff - out <<END
example.net
  $k+33333  signing  (key-signing)
    publish   2026-02-01T00:00:00Z
    activate  2026-02-01T00:00:00Z
  $k+44444  signing  (key-signing)
    publish   2026-11-28T00:00:00Z
    activate  2026-11-28T00:00:00Z
    inactive  2027-01-18T02:00:00Z  (new)
    delete    2027-01-18T02:00:00Z  (new)
  $k+55555  signing  (key-signing)
    publish   2026-12-18T00:00:00Z
    activate  2026-12-18T00:00:00Z
    ds-seen   2027-01-06T00:00:00Z
END

echo "ds-seen changes nothing for a key that isn't ready"
new_zone
add_key 33333 20260101 20260101
add_key 55648 21000101 21000101
cp -R keys before
run 1 ds-seen --keys keys example.net $k+55648
diff /dev/null out
has err $k+55648
diff -r before keys

echo "for one that is, it saves the present time, and the old key retires Ids later"
add_key 33333 20200101 20200101
add_key 55648 20210101 20210101
confirm 55648 21000101000000
chmod 400 $zone/$k+55648.private
set_policy 30d '"ksk": {"lifetime": "25000d", "parent_delay": "1h", "ds_ttl": "1d"}'
earliest=$(date -u +%Y%m%d%H%M%S)
run 0 ds-seen --keys keys example.net $k+55648
seen=$(sed -n 's/^DSPublish: //p' $zone/$k+55648.private)
[ "$earliest" -le "$seen" ]
[ "$seen" -le "$(date -u +%Y%m%d%H%M%S)" ]
{ private_file 20210101 20210101; echo "DSPublish: $seen"; } | diff - $zone/$k+55648.private
[ "$(ls -l $zone/$k+55648.private | cut -c1-10)" = -r-------- ]
end=$(date -u -d "$(sed -n 's/^    ds-seen   //p' out) + 25 hours" +%Y%m%d%H%M%S)
{ private_file 20200101 20200101; printf '%s: %s\n' Inactive "$end" Delete "$end"; } |
  diff - $zone/$k+33333.private

echo "a second ds-seen shows the same, and changes nothing"
sed 's/  (new)//' out > expected
rm -rf before
cp -R keys before
run 0 ds-seen --keys keys example.net $k+55648
diff expected out
diff -r before keys

echo "ds-seen refuses a confirmed key once a later one is, and names that one"
new_zone
add_key 33333 20250201 20250201 21000101 21000101
confirm 33333 20250205000000
add_key 44444 20260101 20260101
confirm 44444 20260105000000
rm -r before
cp -R keys before
run 1 ds-seen --keys keys example.net $k+33333
diff /dev/null out
has err "the parent must serve the DS of $k+44444"
diff -r before keys

# add_low_key TAG [DATE...], for a key-signing key with the tag 11111 or 22222
add_low_key() {
  add_key "$@"
  case $1 in
    11111) key='ZoVh85rvlDUn+0MWF9g6qEcbklorNBjycREmm0jAV3ekPobBSznNLzBC'
      key="$key BfKgkv87dsIHfN1PyOAIBEk3gUUMTQ==" ;;
    22222) key='dSBfizG4IpbHnLS72hhrtxRQQy/7/9iaxo3uDqN+soU02bd33fDiwak7'
      key="$key 6AinW3Menwd/eFf7QuVzm+OxrWoaBw==" ;;
  esac
  echo "example.net. IN DNSKEY 257 3 13 $key" > "$zone/$k+$1.key"
}

echo "keys that started together go by name, even if one has an Inactive time ahead"
new_zone
add_low_key 11111 20260601 20260601
add_low_key 22222 20260601 20260601 20270301
plan 1
has err "$k+22222 has no successor, so its retirement is withdrawn"
diff - out <<END
example.net
  $k+11111  signing  (key-signing)
    publish   2026-06-01T00:00:00Z
    activate  2026-06-01T00:00:00Z
  $k+22222  signing  (key-signing)
    publish   2026-06-01T00:00:00Z
    activate  2026-06-01T00:00:00Z
    inactive  never  (was 2027-03-01T00:00:00Z)
    submit    example.net. IN DS 22222 13 2 A1B597175B6406BF12C64B99386DCB9C3A06190DE1D218DC3EF8CB9797862324
END

echo "one that has retired still comes first"
add_low_key 22222 20260601 20260601 20270106
plan 1
has err "$k+11111 is ready"
diff - out <<END
example.net
  $k+11111  signing  (key-signing)
    publish   2026-06-01T00:00:00Z
    activate  2026-06-01T00:00:00Z
    submit    example.net. IN DS 11111 13 2 72535572CA2F4002AAAE24B91C3480675AFF6291D6C52ADE602601E35168D873
  $k+22222  retired  (key-signing)
    publish   2026-06-01T00:00:00Z
    activate  2026-06-01T00:00:00Z
    inactive  2027-01-06T00:00:00Z
END

echo "a retirement for a third key that's confirmed doesn't move between the two"
add_low_key 11111 20260313 20260313
add_low_key 22222 20260313 20260313
printf '%s: 20270202020000\n' Inactive Delete >> $zone/$k+22222.private
add_key 33333 20270102 20270102
confirm 33333 20270106000000
plan 0
diff - out <<END
example.net
  $k+11111  signing  (key-signing)
    publish   2026-03-13T00:00:00Z
    activate  2026-03-13T00:00:00Z
  $k+22222  signing  (key-signing)
    publish   2026-03-13T00:00:00Z
    activate  2026-03-13T00:00:00Z
    inactive  2027-02-02T02:00:00Z
    delete    2027-02-02T02:00:00Z
  $k+33333  signing  (key-signing)
    publish   2027-01-02T00:00:00Z
    activate  2027-01-02T00:00:00Z
    ds-seen   2027-01-06T00:00:00Z
END
