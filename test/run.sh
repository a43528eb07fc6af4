#!/bin/sh
# Runs the built program, $PROGRAM, with the real C module on real files.
set -eu
. "$(dirname "$0")/common.sh"

# add_zone FOLDER METHOD LIFETIME
add_zone() {
  mkdir -p "keys/$1"
  printf '{"method": "%s", "lifetime": "%s", %s}' "$2" "$3" \
    '"propagation_delay": "1h", "max_ttl": "1d", "signing_delay": "2d"' > "keys/$1/policy.json"
}

private_file() {
  printf '%s\n' 'Private-key-format: v1.3' 'Algorithm: 13 (ECDSAP256SHA256)' \
    'PrivateKey: c2VjcmV0' 'Created: 20200101000000' "$@"
}

base64_digits="$(echo ABCDEFGHIJKLMNOPQRSTUVWXYZabcdefghijklmnopqrstuvwxyz0123456789+/ | fold -w1)"
nth() { shift $(($1 + 1)); printf %s "$1"; }

# dnskey TAG FLAGS ALGORITHM
# Prints a record after its owner and TTL. The key's first two bytes give it any tag but 0.
dnskey() {
  word=$(((1$1 - 100000 - $2 - 3 * 256 - $3 + 65535) % 65535))
  printf 'IN DNSKEY %s 3 %s ' "$2" "$3"
  for digit in $((word >> 10)) $((word >> 4 & 63)) $((word << 2 & 63)); do
    nth $digit $base64_digits
  done
  echo A
}

# add_key FOLDER TAG FLAGS [FIELD...]
add_key() {
  path="keys/$1/Kz.+013+$2"
  { printf '; A key\nz. 3600 '; dnskey "$2" "$3" 13; } > "$path.key"
  shift 3
  private_file "$@" > "$path.private"
}

# A lifetime of 80 years makes the schedule the same whenever this runs.
decades=29220d
publish='Publish: 20200101000000'
activate='Activate: 20200101000000'
for method in pre-publication double-signature; do
  add_zone $method $method $decades
  add_key $method 00001 256 "$publish" "$activate"
  add_key $method 00002 256
  add_key $method 00003 257 "$publish" "$activate"
done
pre=keys/pre-publication/Kz.+013
double=keys/double-signature/Kz.+013
chmod 600 $pre+00001.private
chmod 640 $pre+00002.private

echo "plan changes nothing, and shows what roll does"
cp -R keys before
run 0 plan --keys keys
diff -r before keys
mv out planned
run 0 roll --keys keys
diff planned out

echo "each method writes its timeline, and nothing else changes"
private_file "$publish" "$activate" 'Inactive: 21000101000000' 'Delete: 21000104010000' |
  diff - $pre+00001.private
private_file 'Publish: 20991230230000' 'Activate: 21000101000000' | diff - $pre+00002.private
private_file "$publish" "$activate" 'Inactive: 21000101000000' 'Delete: 21000101000000' |
  diff - $double+00001.private
private_file 'Publish: 20991228230000' 'Activate: 20991228230000' | diff - $double+00002.private
diff - $pre+00002.key <<END
; A key
; Publish: 20991230230000 (Wed Dec 30 23:00:00 2099)
; Activate: 21000101000000 (Fri Jan  1 00:00:00 2100)
z. 3600 $(dnskey 00002 256 13)
END
diff before/pre-publication/Kz.+013+00003.private $pre+00003.private
[ "$(ls -A keys/pre-publication)" = "$(ls -A before/pre-publication)" ]
[ "$(ls -l $pre+00001.private | cut -c1-10)" = -rw------- ]
[ "$(ls -l $pre+00002.private | cut -c1-10)" = -rw-r----- ]

echo "the times read back as they were written"
run 0 roll --keys keys
sed 's/  (new)//' planned | diff - out

echo "a key whose successor has gone doesn't retire"
rm $pre+00002.key $pre+00002.private
run 1 roll --keys keys pre-publication
has err 'Kz.+013+00001 has no successor'
private_file "$publish" "$activate" | diff - $pre+00001.private

echo "nor does one whose successor is refused"
: > $double+00002.private
run 1 roll --keys keys double-signature
has err 'Kz.+013+00001 has no successor'
private_file "$publish" "$activate" | diff - $double+00001.private
diff /dev/null $double+00002.private

echo "a file that's out of order, negative or a pipe is refused, and its zone is left alone"
rm -r keys before
for zone in disordered negative pipe; do
  add_zone $zone pre-publication 30d
  add_key $zone 00001 256 "$publish" "$activate"
  add_key $zone 00002 256
done
add_key disordered 00003 256 'Publish: 20200101000001' "$activate"
add_key negative 00003 256 'Publish: 19691231235959'
cp -R keys before
mkfifo keys/pipe/Kz.+013+00003.private
run 1 roll --keys keys
diff - err <<END
key-timing-bridge: disordered: Kz.+013+00003.private: its times are out of order: Activate needs a Publish at or before it
key-timing-bridge: negative: Kz.+013+00003.private:5: the time is before 1970
key-timing-bridge: pipe: Kz.+013+00003.private isn't a regular file
END
rm keys/pipe/Kz.+013+00003.private
diff -r before keys

echo "a zone whose rollover would end after 2106 is left alone"
add_zone late pre-publication 36500d
add_key late 00001 256 "$publish" "$activate"
add_key late 00002 256
cp -R keys/late before
run 1 roll --keys keys late
has err 2106
diff -r before keys

echo "a key with a file that's a link is refused, since saving would replace the link"
for part in key private; do
  mv keys/pipe/Kz.+013+00002.$part keys/pipe/moved
  ln -s moved keys/pipe/Kz.+013+00002.$part
  run 1 roll --keys keys pipe
  has err "pipe: Kz.+013+00002.$part isn't a regular file"
  mv keys/pipe/moved keys/pipe/Kz.+013+00002.$part
done
diff -r before keys

echo "a revoked key is no successor, and a key-signing key's TTL and zone count"
add_zone others pre-publication $decades
add_key others 00001 256 "$publish" "$activate"
add_key others 00002 384
run 0 roll --keys keys others
has err 'Kz.+013+00001 needs a spare key'
add_key others 00003 257
echo "z. 86401 $(dnskey 00003 257 13)" > keys/others/Kz.+013+00003.key
run 1 roll --keys keys others
has err 'Kz.+013+00003 has a TTL of 86401s, which is above max_ttl'
rm keys/others/Kz.+013+00003.key
mv keys/others/Kz.+013+00003.private keys/others/Ky.+013+00003.private
echo "y. $(dnskey 00003 257 13)" > keys/others/Ky.+013+00003.key
run 1 roll --keys keys others
has err 'the folder has keys for both y. and z.'
private_file | diff - keys/others/Kz.+013+00002.private

echo "an RSA key with no TTL, that has signed since 1970 began, has a rollover of its own"
add_zone rsa pre-publication 47482d
add_key rsa 00001 256 "$publish" "$activate"
add_key rsa 00002 256 'Publish: 19700101000000' 'Activate: 19700101000000'
add_key rsa 00003 256
for tag in 00002 00003; do
  echo "z. $(dnskey $tag 256 8)" > keys/rsa/Kz.+008+$tag.key
  sed 's/^Algorithm:.*/Algorithm: 8 (RSASHA256)/; s/^PrivateKey:/PrivateExponent:/' \
    keys/rsa/Kz.+013+$tag.private > keys/rsa/Kz.+008+$tag.private
  rm keys/rsa/Kz.+013+$tag.*
done
run 0 roll --keys keys rsa
has err 'Kz.+013+00001 needs a spare key'
has keys/rsa/Kz.+008+00002.private 'Inactive: 21000101000000'
has keys/rsa/Kz.+008+00003.private 'Activate: 21000101000000'

echo "keys of two algorithms may have the same tag"
add_key rsa 00002 257
run 0 plan --keys keys rsa

echo "a key that retired too early is reported, even if no other key of its algorithm signs yet"
sed '/^Inactive/d; /^Delete/d' keys/rsa/Kz.+008+00002.private > edited
echo 'Inactive: 20200101000000' | cat edited - > keys/rsa/Kz.+008+00002.private
run 1 roll --keys keys rsa
has err 'Kz.+008+00002 was retired before its successor could have propagated'

echo "a key doesn't hand over to a backup of itself"
add_zone backup pre-publication $decades
add_key backup 00001 256 "$publish" "$activate"
for part in key private; do
  cp keys/backup/Kz.+013+00001.$part keys/backup/Kz.old+013+00001.$part
done
run 1 roll --keys keys backup
has err "Kz.old+013+00001 isn't named for its DNSKEY record"
private_file "$publish" "$activate" | diff - keys/backup/Kz.+013+00001.private

echo "a private key that's read-only is rolled, and stays read-only"
add_zone protected pre-publication $decades
add_key protected 00001 256 "$publish" "$activate"
add_key protected 00002 256
chmod 400 keys/protected/*.private
run 0 roll --keys keys protected
has keys/protected/Kz.+013+00001.private 'Inactive: 21000101000000'
[ "$(ls -l keys/protected/*.private | grep -c '^-r--------')" = 2 ]

echo "a link to a zone's folder that can't be followed is reported"
mkdir linked
ln -s nowhere linked/zone
run 1 roll --keys linked
has err 'zone: '

echo "runs at the same time use one spare between them"
add_key pipe 00003 256
pids=
for n in 1 2 3 4; do
  "$PROGRAM" roll --keys keys pipe > out$n &
  pids="$pids $!"
done
for pid in $pids; do wait "$pid"; done
[ "$(cat out1 out2 out3 out4 | grep -c '(new)')" = 4 ]
private_file | diff - keys/pipe/Kz.+013+00003.private

busy=keys/busy/Kz.+013

# Starts roll, and stops it once it's saving. The retired keys are saved first, then the spare, and
# then the key that signs, so it's tried again in the rare case that it got as far as the spare.
stop_roll_midway() {
  for _ in $(seq 20); do
    rm -rf keys/busy
    add_zone busy pre-publication $decades
    add_key busy 00001 256 "$publish" "$activate"
    add_key busy 00002 256
    for tag in $(seq 10001 10050); do
      add_key busy "$tag" 256 'Publish: 20190101000000' "$activate" 'Inactive: 20200101000000'
    done
    chmod 600 $busy+00001.private

    : > err
    : > out
    "$PROGRAM" roll --keys keys busy > out 2> err &
    pid=$!
    until [ -e keys/busy/.draft.key ] || [ -s out ] || [ -s err ]; do :; done
    kill -STOP $pid 2> /dev/null || true
    grep -q Publish $busy+00002.key || return 0
    kill -CONT $pid 2> /dev/null || true
    wait $pid || true
  done
  echo "roll was never caught saving: $(cat err)"
  exit 1
}

resume_roll() {
  kill -CONT $pid
  code=0
  wait $pid || code=$?
}

is_left_alone() {
  private_file "$publish" "$activate" | diff - $busy+00001.private
  [ "$(ls -l $busy+00001.private | cut -c1-10)" = -rw------- ]
  [ $code = 1 ]
  has err Kz.+013+00001.private
  [ "$(grep -c Inactive $busy+00001.key)" = 0 ]
  [ -z "$(ls -A keys/busy | grep draft)" ]
}

echo "a key that another program is rewriting in place is left alone"
stop_roll_midway
{
  resume_roll
  private_file "$publish" "$activate" >&3
} 3> $busy+00001.private
is_left_alone

echo "so is one that it renames away and makes again"
stop_roll_midway
mv $busy+00001.private backup
resume_roll
(umask 077 && cat backup > $busy+00001.private)
is_left_alone

echo "a zone may have thousands of keys"
add_zone large pre-publication $decades
add_key large 00001 256 "$publish" "$activate"
for tag in $(seq 10001 15000); do add_key large "$tag" 256; done
run 0 roll --keys keys large
[ "$(grep -c '  spare$' out)" = 4999 ]

echo "or thousands of key-signing keys that are all ready"
add_zone ready pre-publication $decades
ksk='"ksk": {"lifetime": "365d", "parent_delay": "1h", "ds_ttl": "1d"}'
sed "s/}/, $ksk}/" keys/large/policy.json > keys/ready/policy.json
for tag in $(seq 10001 12000); do add_key ready "$tag" 257 "$publish" "$activate"; done
run 1 plan --keys keys ready
[ "$(grep -c '^    submit ' out)" = 1999 ]
run 0 ds-seen --keys keys ready Kz.+013+12000
[ "$(grep -c '^    submit ' out)" = 0 ]
has keys/ready/Kz.+013+11999.private Inactive

# A long schedule is written at once, and short ones are buffered. Either overfills the pipe.
echo "a run whose output is left unread doesn't hold up another"
long='large large large large'
for command in "plan $long" "roll $long" "plan $(yes pipe | head -3000)"; do
  "$PROGRAM" --keys keys $command | {
    read -r _
    sleep 2
    timeout 20 "$PROGRAM" roll --keys keys large pipe > out
    cat > rest
  }
done
