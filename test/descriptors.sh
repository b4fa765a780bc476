#!/bin/sh
# Runs the built program with too few file descriptors for its checks.
set -eu
trap 'echo "failed in: $step"; cat out err' EXIT
touch batch

# register COUNT COMMAND: that many optional teams, which share the command.
register() {
  entries=$(seq -s , -f '{"name": "t%g", "owners": ["ann"], "required": false,
    "timeout_seconds": 30, "command": ["sh", "-c", "'"$2"'"]}' "$1")
  echo "{\"reruns\": 0, \"teams\": [$entries]}" > teams.json
}

run_with_limit() {
  rm -rf results
  code=0
  (ulimit -n "$1"; exec "$PROGRAM" --registry teams.json --out results batch) > out 2> err ||
    code=$?
}

expect_stopped() {
  [ "$code" = 3 ]
  grep -q 'file descriptors\|too many files are open' err
  [ ! -e results/verdict.json ]
  [ ! -s out ]
  [ "$(grep -c crashed err)" = 0 ]
}

step='teams that the runner has no descriptors for are not blamed, or left unchecked'
register 20 'exec 9> lock; flock -s 9; sleep 20'
run_with_limit 64
expect_stopped
grep -qF 'killed a process group team="t1"' err
flock -n lock true

# A start takes several descriptors, so these limits run out at each of its steps. The last is what
# README.md asks for.
register 4 'sleep 0.2'
for limit in $(seq 16 50); do
  step="with a limit of $limit, every check passes or the run stops"
  run_with_limit "$limit"
  if [ "$code" = 0 ] || [ "$limit" = 50 ]; then
    [ "$(grep -c '"verdict": "passed"' results/verdict.json)" = 4 ]
  else
    expect_stopped
  fi
done

trap - EXIT
