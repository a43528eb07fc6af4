#!/bin/sh
# Rolls key-signing keys of a real size, with the real C module.
set -eu
. "$(dirname "$0")/common.sh"

# 55648 is RFC 6605's example, and this is the DS record that's given there.
ds='IN DS 55648 13 2 B4C8C1FE2E7477127B27115656AD6256F424625BF5C1E2770CE6D6E37DF61D17'

add_zone_with_spares() {
  add_zone example.net ksk=365d
  add_key zsk 11111 20261230000000 20270101000000
  add_key zsk 22222
  add_key ksk 33333 20260601000000 20260601000000
  add_key ksk 55648
}

check "a spare is scheduled the lead ahead, and key-signing keys are shown last"
add_zone_with_spares
plan 0
diff - out <<END
example.net
  $k+11111  signing
    publish   2026-12-30T00:00:00Z
    activate  2027-01-01T00:00:00Z
    inactive  2027-04-01T00:00:00Z  (new)
    delete    2027-05-02T02:00:00Z  (new)
  $k+22222  scheduled
    publish   2027-03-30T22:00:00Z  (new)
    activate  2027-04-01T00:00:00Z  (new)
  $k+33333  signing  (key-signing)
    publish   2026-06-01T00:00:00Z
    activate  2026-06-01T00:00:00Z
  $k+55648  scheduled  (key-signing)
    publish   2027-04-30T22:00:00Z  (new)
    activate  2027-04-30T22:00:00Z  (new)
END

check "a DSPublish that's damaged only matters in a key-signing key, and only with ksk"
add_zone_with_spares
plan 0
cp out expected
echo 'DSPublish: soon' >> $zone/$k+11111.private
plan 0
diff expected out
echo 'DSPublish: soon' >> $zone/$k+33333.private
plan 1
has err "$k+33333.private:6: the time isn't a valid"
set_policy
plan 0
head -9 expected | diff - out

check "a DS is offered from the second that its key has signed for Ipub, with its owner as spelled"
add_zone example.net ksk=365d
add_key ksk 33333 20260201000000 20260201000000
add_key ksk 55648 20270105000000 20270105000000
add_key ksk 44444
echo "Example.NET. $(dnskey ksk 55648)" > $zone/$k+55648.key
cat > expected <<END
example.net
  $k+33333  signing  (key-signing)
    publish   2026-02-01T00:00:00Z
    activate  2026-02-01T00:00:00Z
  $k+55648  signing  (key-signing)
    publish   2027-01-05T00:00:00Z
    activate  2027-01-05T00:00:00Z
    submit    Example.NET. $ds
  $k+44444  spare  (key-signing)
END
plan 0 2027-01-06T01:59:59Z
grep -v submit expected | diff - out
plan 1 2027-01-06T02:00:00Z
diff expected out
has err "$k+55648 is ready: submit its DS"

check "once the successor is confirmed, the old key gets its times, and so does the next spare"
add_zone example.net ksk=365d signing_delay=1h
add_key ksk 33333 20260101000000 20260101000000
add_key ksk 55648 20270101000000 20270101000000 DSPublish=20270106120000
add_key ksk 44444
plan 0
diff - out <<END
example.net
  $k+33333  signing  (key-signing)
    publish   2026-01-01T00:00:00Z
    activate  2026-01-01T00:00:00Z
    inactive  2027-01-07T13:00:00Z  (new)
    delete    2027-01-07T13:00:00Z  (new)
  $k+55648  signing  (key-signing)
    publish   2027-01-01T00:00:00Z
    activate  2027-01-01T00:00:00Z
    ds-seen   2027-01-06T12:00:00Z
  $k+44444  scheduled  (key-signing)
    publish   2027-12-29T21:00:00Z  (new)
    activate  2027-12-29T21:00:00Z  (new)
END

check "a retirement that's too early is postponed, and a later removal is kept"
add_zone example.net ksk=365d
add_key ksk 33333 20260101000000 20260101000000 20270110000000 20270301000000
add_key ksk 55648 20270101000000 20270101000000 DSPublish=20270104000000
plan 0
has err "$k+55648 needs a spare"
diff - out <<END
example.net
  $k+33333  signing  (key-signing)
    publish   2026-01-01T00:00:00Z
    activate  2026-01-01T00:00:00Z
    inactive  2027-02-01T02:00:00Z  (was 2027-01-10T00:00:00Z)
    delete    2027-03-01T00:00:00Z
  $k+55648  signing  (key-signing)
    publish   2027-01-01T00:00:00Z
    activate  2027-01-01T00:00:00Z
    ds-seen   2027-01-04T00:00:00Z
END

withdrawn='has no successor, so its retirement is withdrawn'

check "a DSPublish time that's ahead confirms nothing, so the retirement is withdrawn"
add_zone example.net ksk=365d
add_key ksk 33333 20260101000000 20260101000000 20270301000000 20270301000000
add_key ksk 55648 20270101000000 20270101000000 DSPublish=20270108000000
plan 1
has err "$k+33333 $withdrawn"
diff - out <<END
example.net
  $k+33333  signing  (key-signing)
    publish   2026-01-01T00:00:00Z
    activate  2026-01-01T00:00:00Z
    inactive  never  (was 2027-03-01T00:00:00Z)
    delete    never  (was 2027-03-01T00:00:00Z)
  $k+55648  signing  (key-signing)
    publish   2027-01-01T00:00:00Z
    activate  2027-01-01T00:00:00Z
    submit    example.net. $ds
END

check "while a key is refused, a retirement for an unconfirmed successor is withdrawn"
add_zone example.net ksk=365d
add_key ksk 33333 20260101000000 20260101000000 20270301000000 20270301000000
add_key ksk 55648 20270101000000 20270101000000
add_key ksk 44444
: > $zone/$k+44444.private
plan 1
diff /dev/null out
has err "$k+33333 $withdrawn"

check "while a key is refused, a confirmed key doesn't retire if only an earlier one would be left"
add_zone example.net ksk=365d
add_key ksk 33333 20260201000000 20260201000000 20270201000000 20270201000000 \
  DSPublish=20260205000000
add_key ksk 44444 20261231000000 20261231000000 20270120000000 20270120000000 \
  DSPublish=20270104000000
add_key ksk 55555
: > $zone/$k+55555.private
plan 1
diff /dev/null out
has err "$k+33333 $withdrawn"
has err "$k+44444 $withdrawn"

check "a key isn't offered once a later one is confirmed"
add_zone example.net ksk=365d
add_key ksk 33333 20260201000000 20260201000000
add_key ksk 44444 20261128000000 20261128000000
add_key ksk 55555 20261218000000 20261218000000 DSPublish=20270106000000
plan 0
diff /dev/null err
diff - out <<END
example.net
  $k+33333  signing  (key-signing)
    publish   2026-02-01T00:00:00Z
    activate  2026-02-01T00:00:00Z
  $k+44444  signing  (key-signing)
    publish   2026-11-28T00:00:00Z
    activate  2026-11-28T00:00:00Z
    inactive  2027-01-18T02:00:00Z  (new)
    delete    2027-01-18T02:00:00Z  (new)
  $k+55555  signing  (key-signing)
    publish   2026-12-18T00:00:00Z
    activate  2026-12-18T00:00:00Z
    ds-seen   2027-01-06T00:00:00Z
END

check "ds-seen changes nothing for a key that isn't ready"
add_zone example.net ksk=365d
add_key ksk 33333 20260101000000 20260101000000
add_key ksk 55648 21000101000000 21000101000000
cp -R keys before
run 1 ds-seen --keys keys example.net $k+55648
diff /dev/null out
has err $k+55648
diff -r before keys

check "ds-seen saves the present time for a ready key, and the old key retires Ids later"
add_zone example.net ksk=25000d
add_key ksk 33333 20200101000000 20200101000000
add_key ksk 55648 20210101000000 20210101000000 DSPublish=21000101000000
chmod 400 $zone/$k+55648.private
earliest=$(date -u +%Y%m%d%H%M%S)
run 0 ds-seen --keys keys example.net $k+55648
seen=$(sed -n 's/^DSPublish: //p' $zone/$k+55648.private)
[ "$earliest" -le "$seen" ]
[ "$seen" -le "$(date -u +%Y%m%d%H%M%S)" ]
private_file ksk 20210101000000 20210101000000 "DSPublish=$seen" | diff - $zone/$k+55648.private
has_mode $zone/$k+55648.private -r--------
end=$(date -u -d "$(sed -n 's/^    ds-seen   //p' out) + 25 hours" +%Y%m%d%H%M%S)
private_file ksk 20200101000000 20200101000000 "$end" "$end" | diff - $zone/$k+33333.private

# A second run shows the same, and changes nothing.
sed 's/  (new)//' out > expected
cp -R keys before
run 0 ds-seen --keys keys example.net $k+55648
diff expected out
diff -r before keys

check "ds-seen refuses a confirmed key once a later one is, and names that one"
add_zone example.net ksk=365d
add_key ksk 33333 20250201000000 20250201000000 21000101000000 21000101000000 \
  DSPublish=20250205000000
add_key ksk 44444 20260101000000 20260101000000 DSPublish=20260105000000
cp -R keys before
run 1 ds-seen --keys keys example.net $k+33333
diff /dev/null out
has err "the parent must serve the DS of $k+44444"
diff -r before keys

check "keys that started together go by name, even if one has an Inactive time ahead"
add_zone example.net ksk=365d
add_key ksk 11111 20260601000000 20260601000000
add_key ksk 22222 20260601000000 20260601000000 20270301000000
plan 1
has err "$k+22222 $withdrawn"
diff - out <<END
example.net
  $k+11111  signing  (key-signing)
    publish   2026-06-01T00:00:00Z
    activate  2026-06-01T00:00:00Z
  $k+22222  signing  (key-signing)
    publish   2026-06-01T00:00:00Z
    activate  2026-06-01T00:00:00Z
    inactive  never  (was 2027-03-01T00:00:00Z)
    submit    example.net. IN DS 22222 13 2 A1B597175B6406BF12C64B99386DCB9C3A06190DE1D218DC3EF8CB9797862324
END

check "of keys that started together, one that has retired comes first"
add_zone example.net ksk=365d
add_key ksk 11111 20260601000000 20260601000000
add_key ksk 22222 20260601000000 20260601000000 20270106000000
plan 1
has err "$k+11111 is ready"
diff - out <<END
example.net
  $k+11111  signing  (key-signing)
    publish   2026-06-01T00:00:00Z
    activate  2026-06-01T00:00:00Z
    submit    example.net. IN DS 11111 13 2 72535572CA2F4002AAAE24B91C3480675AFF6291D6C52ADE602601E35168D873
  $k+22222  retired  (key-signing)
    publish   2026-06-01T00:00:00Z
    activate  2026-06-01T00:00:00Z
    inactive  2027-01-06T00:00:00Z
END

check "a retirement for a third key that's confirmed doesn't move between two that are tied"
add_zone example.net ksk=365d
add_key ksk 11111 20260313000000 20260313000000
add_key ksk 22222 20260313000000 20260313000000 20270202020000 20270202020000
add_key ksk 33333 20270102000000 20270102000000 DSPublish=20270106000000
plan 0
diff - out <<END
example.net
  $k+11111  signing  (key-signing)
    publish   2026-03-13T00:00:00Z
    activate  2026-03-13T00:00:00Z
  $k+22222  signing  (key-signing)
    publish   2026-03-13T00:00:00Z
    activate  2026-03-13T00:00:00Z
    inactive  2027-02-02T02:00:00Z
    delete    2027-02-02T02:00:00Z
  $k+33333  signing  (key-signing)
    publish   2027-01-02T00:00:00Z
    activate  2027-01-02T00:00:00Z
    ds-seen   2027-01-06T00:00:00Z
END

check "a combined key's TTL counts, and only the zones that are named are planned"
add_zone a.example ksk=365d
add_key ksk 33333 20260601000000 20260601000000
set_record $k+33333 "$owner 86401 $(dnskey ksk 33333)"
add_zone b.example
add_key zsk 11111 20261230000000 20270101000000
add_key zsk 22222
add_zone c.example ksk=365d
add_key ksk 33333 20260601000000 20260601000000
set_record $k+33333 "$owner 86400 $(dnskey ksk 33333)"
add_key ksk 44444
run 1 plan --keys keys --at 2027-01-07T00:00:00Z a.example c.example
has err 'above max_ttl'
diff - out <<END
c.example
  Kc.example.+013+33333  signing  (key-signing)
    publish   2026-06-01T00:00:00Z
    activate  2026-06-01T00:00:00Z
  Kc.example.+013+44444  scheduled  (key-signing)
    publish   2027-04-30T22:00:00Z  (new)
    activate  2027-04-30T22:00:00Z  (new)
END

check "ds-seen refuses a confirmed key that has retired"
add_zone example.net ksk=365d
add_key ksk 33333 20260201000000 20260201000000
add_key ksk 44444 20261101000000 20261101000000 20261220000000 DSPublish=20261105000000
run 1 ds-seen --keys keys example.net Kexample.net.+013+44444
has err 'has retired'
diff /dev/null out
