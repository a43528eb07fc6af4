# What the scripts that run $PROGRAM share.

# Runs the program, saves what it prints in the files out and err, and checks its exit code.
run() {
  expected=$1
  shift
  code=0
  "$PROGRAM" "$@" > out 2> err || code=$?
  [ "$code" = "$expected" ] || { echo "$*: exit code $code, not $expected: $(cat err)"; exit 1; }
}

has() { grep -qF -- "$2" "$1" || { echo "expected '$2' in $1: $(cat "$1")"; exit 1; }; }
