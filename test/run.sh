#!/bin/sh
# Runs the built program, $PROGRAM, with the real C module on real files.
set -eu
. "$(dirname "$0")/common.sh"

start=20200101000000
signing="$start $start"

# add_signed_zone FOLDER [SETTING=VALUE...]
# Its key 00001 has signed since 2020. A lifetime of 80 years makes the schedule the same whenever
# this runs.
add_signed_zone() {
  folder=$1
  shift
  add_zone "$folder" owner=z. lifetime=29220d propagation_delay=1h signing_delay=2d "$@"
  add_key zsk 00001 $signing
}

# add_rolling_zone FOLDER [SETTING=VALUE...]
# It also has a spare, 00002.
add_rolling_zone() {
  add_signed_zone "$@"
  add_key zsk 00002
}

# has_times TAG [TIME...]
# Checks all of a zone-signing key's .private file.
has_times() {
  tag=$1
  shift
  private_file zsk "$@" | diff - $zone/$k+$tag.private
}

# A zone for each method, whose keys have a TTL and a Created time, as BIND's do.
created=Created=$start
add_zone_for_each_method() {
  for method in pre-publication double-signature; do
    add_signed_zone $method method=$method
    add_key zsk 00001 $created $signing
    add_key zsk 00002 $created
    add_key ksk 00003 $created $signing
    for tag in 00001 00002; do set_record $k+$tag "z. 3600 $(dnskey zsk $tag)"; done
  done
}

check "plan changes nothing, and shows what roll does, and the times read back as they were written"
add_zone_for_each_method
cp -R keys before
run 0 plan --keys keys
diff -r before keys
mv out planned
run 0 roll --keys keys
diff planned out
run 0 roll --keys keys
sed 's/  (new)//' planned | diff - out

check "each method writes its timeline, and nothing else changes"
add_zone_for_each_method
zone=keys/pre-publication
chmod 600 $zone/$k+00001.private
chmod 640 $zone/$k+00002.private
cp -R keys before
run 0 roll --keys keys
has_times 00001 $created $signing 21000101000000 21000104010000
has_times 00002 $created 20991230230000 21000101000000
diff - $zone/$k+00002.key <<END
; a key
; Publish: 20991230230000 (Wed Dec 30 23:00:00 2099)
; Activate: 21000101000000 (Fri Jan  1 00:00:00 2100)
z. 3600 $(dnskey zsk 00002)
END
diff before/pre-publication/$k+00003.private $zone/$k+00003.private
[ "$(ls -A $zone)" = "$(ls -A before/pre-publication)" ]
has_mode $zone/$k+00001.private -rw-------
has_mode $zone/$k+00002.private -rw-r-----
zone=keys/double-signature
has_times 00001 $created $signing 21000101000000 21000101000000
has_times 00002 $created 20991228230000 20991228230000

check "a key whose successor has gone doesn't retire"
add_rolling_zone gone
run 0 roll --keys keys
rm $zone/$k+00002.key $zone/$k+00002.private
run 1 roll --keys keys gone
has err "$k+00001 has no successor"
has_times 00001 $signing

check "a key whose successor is refused doesn't retire"
add_rolling_zone refused method=double-signature
run 0 roll --keys keys
: > $zone/$k+00002.private
run 1 roll --keys keys refused
has err "$k+00001 has no successor"
has_times 00001 $signing
diff /dev/null $zone/$k+00002.private

check "a file that's out of order, negative or a pipe is refused, and its zone is left alone"
add_rolling_zone disordered lifetime=30d
add_key zsk 00003 20200101000001 $start
add_rolling_zone negative lifetime=30d
add_key zsk 00003 $created 19691231235959
add_rolling_zone pipe lifetime=30d
cp -R keys before
mkfifo $zone/$k+00003.private
run 1 roll --keys keys
diff - err <<END
key-timing-bridge: disordered: Kz.+013+00003.private: its times are out of order: Activate needs a Publish at or before it
key-timing-bridge: negative: Kz.+013+00003.private:5: the time is before 1970
key-timing-bridge: pipe: Kz.+013+00003.private isn't a regular file
END
rm $zone/$k+00003.private
diff -r before keys

check "a zone whose rollover would end after 2106 is left alone"
add_rolling_zone late lifetime=36500d
cp -R keys before
run 1 roll --keys keys late
has err 2106
diff -r before keys

check "a key with a file that's a link is refused, since saving would replace the link"
add_rolling_zone linked lifetime=30d
cp -R keys before
for part in key private; do
  mv $zone/$k+00002.$part $zone/moved
  ln -s moved $zone/$k+00002.$part
  run 1 roll --keys keys linked
  has err "linked: $k+00002.$part isn't a regular file"
  mv $zone/moved $zone/$k+00002.$part
done
diff -r before keys

check "a revoked key is no successor, and a key-signing key's TTL and zone count"
add_signed_zone others
add_key revoked 00002
run 0 roll --keys keys others
has err "$k+00001 needs a spare key"
add_key ksk 00003
set_record $k+00003 "z. 86401 $(dnskey ksk 00003)"
run 1 roll --keys keys others
has err "$k+00003 has a TTL of 86401s, which is above max_ttl"
rm $zone/$k+00003.key
mv $zone/$k+00003.private $zone/Ky.+013+00003.private
set_record Ky.+013+00003 "y. $(dnskey ksk 00003)"
run 1 roll --keys keys others
has err 'the folder has keys for both y. and z.'
private_file revoked | diff - $zone/$k+00002.private

epoch=19700101000000

check "an RSA key with no TTL, that has signed since 1970 began, has a rollover of its own"
add_signed_zone rsa lifetime=47482d
add_key rsa 00002 $epoch $epoch
add_key rsa 00003
run 0 roll --keys keys rsa
has err "$k+00001 needs a spare key"
private_file rsa $epoch $epoch 21000101000000 21000104010000 | diff - $zone/Kz.+008+00002.private
private_file rsa 20991230230000 21000101000000 | diff - $zone/Kz.+008+00003.private

check "keys of two algorithms may have the same tag"
add_signed_zone rsa
add_key rsa 00002 $signing
add_key ksk 00002
run 0 plan --keys keys rsa

check "a key that retired too early is reported, even if no other key of its algorithm signs yet"
add_signed_zone rsa
add_key rsa 00002 $epoch $epoch $start
add_key rsa 00003 20991230230000 21000101000000
run 1 roll --keys keys rsa
has err 'Kz.+008+00002 was retired before its successor could have propagated'

check "a key doesn't hand over to a backup of itself"
add_signed_zone backup
for part in key private; do cp $zone/$k+00001.$part $zone/Kz.old+013+00001.$part; done
run 1 roll --keys keys backup
has err "Kz.old+013+00001 isn't named for its DNSKEY record"
has_times 00001 $signing

check "a private key that's read-only is rolled, and stays read-only"
add_rolling_zone protected
chmod 400 $zone/*.private
run 0 roll --keys keys protected
has $zone/$k+00001.private 'Inactive: 21000101000000'
for tag in 00001 00002; do has_mode $zone/$k+$tag.private -r--------; done

check "a link to a zone's folder that can't be followed is reported"
mkdir keys
ln -s nowhere keys/zone
run 1 roll --keys keys
has err 'zone: '

check "a zone's own folder won't do for --keys"
add_zone a.example
add_key zsk 11111 20261230000000 20270101000000
add_key zsk 22222
run 2 plan --keys keys/a.example --at 2027-01-07T00:00:00Z
has err 'no zone folders'
diff /dev/null out

check "runs at the same time use one spare between them"
add_rolling_zone shared lifetime=30d
add_key zsk 00003
pids=
for n in 1 2 3 4; do
  "$PROGRAM" roll --keys keys shared > out$n &
  pids="$pids $!"
done
for pid in $pids; do wait "$pid"; done
[ "$(cat out1 out2 out3 out4 | grep -c '(new)')" = 4 ]
has_times 00003

# Starts roll, and stops it once it's saving. The retired keys are saved first, then the spare, and
# then the key that signs, so it's tried again in the rare case that it got as far as the spare.
stop_roll_midway() {
  for _ in $(seq 20); do
    rm -rf keys
    add_rolling_zone busy
    for tag in $(seq 10001 10050); do add_key zsk "$tag" 20190101000000 $start $start; done
    chmod 600 $zone/$k+00001.private

    : > err
    : > out
    "$PROGRAM" roll --keys keys busy > out 2> err &
    pid=$!
    until [ -e $zone/.draft.key ] || [ -s out ] || [ -s err ]; do :; done
    kill -STOP $pid 2> /dev/null || true
    grep -q Publish $zone/$k+00002.key || return 0
    kill -CONT $pid 2> /dev/null || true
    wait $pid || true
  done
  echo "roll was never caught saving: $(cat err)"
  exit 1
}

resume_roll() {
  kill -CONT $pid
  code=0
  wait $pid || code=$?
}

is_left_alone() {
  has_times 00001 $signing
  has_mode $zone/$k+00001.private -rw-------
  [ $code = 1 ]
  has err $k+00001.private
  [ "$(grep -c Inactive $zone/$k+00001.key)" = 0 ]
  [ -z "$(ls -A $zone | grep draft)" ]
}

check "a key that another program is rewriting in place is left alone"
stop_roll_midway
{
  resume_roll
  private_file zsk $signing >&3
} 3> $zone/$k+00001.private
is_left_alone

check "a key that another program renames away and makes again is left alone"
stop_roll_midway
mv $zone/$k+00001.private backup
resume_roll
(umask 077 && cat backup > $zone/$k+00001.private)
is_left_alone

add_large_zone() {
  add_signed_zone large
  for tag in $(seq 10001 15000); do add_key zsk "$tag"; done
}

check "a zone may have thousands of keys"
add_large_zone
run 0 roll --keys keys large
[ "$(grep -c '  spare$' out)" = 4999 ]

check "a zone may have thousands of key-signing keys that are all ready"
add_zone ready signing_delay=2d ksk=365d
for tag in $(seq 10001 12000); do add_key ksk "$tag" $signing; done
run 1 plan --keys keys ready
[ "$(grep -c '^    submit ' out)" = 1999 ]
run 0 ds-seen --keys keys ready $k+12000
[ "$(grep -c '^    submit ' out)" = 0 ]
has $zone/$k+11999.private Inactive

# A long schedule is written at once, and short ones are buffered. Either overfills the pipe.
check "a run whose output is left unread doesn't hold up another"
add_large_zone
add_rolling_zone small
long='large large large large'
for command in "plan $long" "roll $long" "plan $(yes small | head -3000)"; do
  "$PROGRAM" --keys keys $command | {
    read -r _
    sleep 2
    timeout 20 "$PROGRAM" roll --keys keys large small > out
    cat > rest
  }
done
