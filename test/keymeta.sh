#!/bin/sh
# Builds the C module by itself as strict C99, which hides POSIX's additions to the standard
# headers, and runs its tests with the memory checkers on.
set -eu
root=$(dirname "$0")/..
${CC:-cc} -std=c99 -pedantic -Wall -Wextra -Werror -g -O1 \
  -fsanitize=address,undefined -fno-sanitize-recover=all \
  -I"$root/keymeta" "$root/keymeta/keymeta.c" "$root/test/keymeta_test.c" -o keymeta_test
./keymeta_test
