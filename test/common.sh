# What the scripts that run $PROGRAM share.
. "$(dirname "$0")/dnskeys.sh"

top=$PWD

# check TITLE
# Starts a check in an empty folder, so that it can't lean on what an earlier one left.
check() {
  echo "$1"
  cd "$top"
  rm -rf this_check
  mkdir this_check
  cd this_check
}

# add_zone FOLDER [owner=NAME] [SETTING=VALUE...]
# Makes keys/FOLDER, which the helpers below then work on. Sets $zone to that path, $owner to its
# keys' zone, and $k to how their names begin in algorithm 13.
add_zone() {
  zone=keys/$1
  owner=$1.
  shift
  case ${1:-} in owner=*) owner=${1#owner=}; shift ;; esac
  k=K$owner+013
  mkdir -p "$zone"
  set_policy "$@"
}

# set_policy [SETTING=VALUE...]
# Writes README.md's example with these changes. ksk=LIFETIME adds a ksk that has that lifetime, and
# the value of weekdays_only is JSON.
set_policy() (
  method=pre-publication lifetime=90d propagation_delay=2h max_ttl=1d signing_delay=30d
  ksk= weekdays_only=
  for setting; do
    case ${setting%%=*} in
      method | lifetime | propagation_delay | max_ttl | signing_delay | ksk | weekdays_only)
        export "$setting" ;;
      *) echo "$setting isn't a setting"; exit 1 ;;
    esac
  done

  exec > "$zone/policy.json"
  printf '{"method": "%s", "lifetime": "%s", ' "$method" "$lifetime"
  printf '"propagation_delay": "%s", "max_ttl": "%s", ' "$propagation_delay" "$max_ttl"
  printf '"signing_delay": "%s"' "$signing_delay"
  [ -z "$ksk" ] || printf ', "ksk": {"lifetime": "%s", "parent_delay": "1h", "ds_ttl": "1d"}' "$ksk"
  [ -z "$weekdays_only" ] || printf ', "weekdays_only": %s' "$weekdays_only"
  printf '}'
)

# add_key KIND TAG [TIME...]
# The kinds are in dnskeys.sh, and the times are as for private_file.
add_key() {
  kind=$1
  look_up_kind "$kind"
  path=$zone/K$owner+$algorithm_digits+$2
  { printf '; a key\n%s ' "$owner"; dnskey "$kind" "$2"; } > "$path.key"
  shift 2
  private_file "$kind" "$@" > "$path.private"
}

# set_record NAME RECORD
# For a key whose .key file isn't the one that add_key would write.
set_record() { printf '; a key\n%s\n' "$2" > "$zone/$1.key"; }

# private_file KIND [TIME...]
# Prints a .private file. Times are YYYYMMDDHHMMSS, as they are there. They're taken in turn as
# Publish, Activate, Inactive and Delete, apart from any that are given as FIELD=TIME.
private_file() {
  look_up_kind "$1"
  shift
  echo 'Private-key-format: v1.3'
  case $algorithm in
    8) printf 'Algorithm: 8 (RSASHA256)\nPrivateExponent: c2Vj\n' ;;
    *) printf 'Algorithm: %s\nPrivateKey: c2Vj\n' $algorithm ;;
  esac

  events='Publish Activate Inactive Delete'
  for given; do
    case $given in
      *=*) echo "${given%%=*}: ${given#*=}" ;;
      *) echo "${events%% *}: $given"; events=${events#* } ;;
    esac
  done
}

# run EXIT_CODE ARGUMENT...
# Runs the program, saves what it prints in the files out and err, and checks its exit code.
run() {
  expected=$1
  shift
  code=0
  "$PROGRAM" "$@" > out 2> err || code=$?
  [ "$code" = "$expected" ] || { echo "$*: exit code $code, not $expected: $(cat err)"; exit 1; }
}

# plan EXIT_CODE [TIME]
plan() { run "$1" plan --keys keys --at "${2:-2027-01-07T00:00:00Z}"; }

has() { grep -qF -- "$2" "$1" || { echo "expected '$2' in $1: $(cat "$1")"; exit 1; }; }

# has_mode FILE MODE, as in -rw-------
has_mode() { [ "$(ls -l "$1" | cut -c1-10)" = "$2" ] || { echo "not $2: $(ls -l "$1")"; exit 1; }; }
