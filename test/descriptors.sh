#!/bin/sh
# Runs the built program with too few file descriptors for its checks.
. "$(dirname "$0")/harness.sh"
touch batch

expect_stopped() {
  [ "$code" = 3 ]
  grep -q 'file descriptors\|too many files are open' err
  [ ! -e results/verdict.json ]
  [ ! -s out ]
  [ "$(grep -c crashed err)" = 0 ]
}

step='teams that the runner has no descriptors for are not blamed, or left unchecked'
register '"reruns": 0' \
  "$(numbered_teams 20 30 '"sh", "-c", "exec 9> lock; flock -s 9; sleep 20"' "$optional")"
run with_descriptors 64 gate batch
expect_stopped
grep -qF 'killed a process group team="t1"' err
flock -n lock true

# A start takes several descriptors, so these limits run out at each of its steps. The last is what
# README.md asks for.
register '"reruns": 0' "$(numbered_teams 4 30 '"sh", "-c", "sleep 0.2"' "$optional")"
for limit in $(seq 16 50); do
  step="with a limit of $limit, every check passes or the run stops"
  run with_descriptors "$limit" gate batch
  if [ "$code" = 0 ] || [ "$limit" = 50 ]; then
    [ "$(grep -c '"verdict": "passed"' results/verdict.json)" = 4 ]
  else
    expect_stopped
  fi
done
