#!/bin/sh
# Runs the built program on checks that print more than is kept.
set -eu
trap 'echo "failed in: $step"; cat out err' EXIT

# team NAME TIME_LIMIT SCRIPT
team() {
  echo "$3" > "$1.sh"
  echo "{\"name\": \"$1\", \"owners\": [\"ann\"], \"command\": [\"sh\", \"$1.sh\"],"
  echo "\"timeout_seconds\": $2, \"required\": false}"
}

# run SETTINGS TEAMS
run() {
  echo "{$1, \"teams\": [$2]}" > teams.json
  rm -rf results
  "$PROGRAM" --registry teams.json --out results batch.csv > out 2> err
}

step='by default 20,000,000 bytes are kept, and a check that prints in a loop is stopped on time'
run '"reruns": 0' "$(team full 30 'head -c 20000000 /dev/zero'),
  $(team over 30 'head -c 20000000 /dev/zero; echo done'),
  $(team loop 1 'exec yes retrying')"
[ "$(wc -c < results/loop.1.log)" -le 20000040 ]
head -c 20000000 /dev/zero | cmp - results/full.1.log
{
  head -c 10000000 /dev/zero
  printf '\n[bytes left out: 5]\n'
  head -c 9999995 /dev/zero
  echo done
} | cmp - results/over.1.log
[ "$(grep -cF 'passed     (passed)' out)" = 2 ]
grep -q '^loop .* (timed_out)' out
[ "$(grep '"seconds"' results/verdict.json | tail -1 | tr -dc '0-9.' | cut -d . -f 1)" -le 2 ]

trap - EXIT
