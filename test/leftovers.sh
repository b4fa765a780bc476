#!/bin/sh
# Runs the built program on checks that exit while a process of theirs is still running.
set -eu
trap 'echo "failed in: $step"; cat out err' EXIT

# register RERUNS TIME_LIMIT NAME...
# Every team's check is the bash script on standard input, which gets the team's name as $TEAM.
register() {
  reruns=$1 limit=$2
  shift 2
  cat > check.sh
  {
    echo "{\"reruns\": $reruns, \"teams\": ["
    for name in "$@"; do
      [ "$name" = "$1" ] || echo ,
      echo "{\"name\": \"$name\", \"owners\": [\"ann\"], \"timeout_seconds\": $limit,"
      echo "\"command\": [\"env\", \"TEAM=$name\", \"bash\", \"check.sh\"]}"
    done
    echo ']}'
  } > teams.json
  rm -rf results
}

expect_exit() {
  code=0
  "$PROGRAM" --registry teams.json --out results batch.csv > out 2> err || code=$?
  [ "$code" = "$1" ]
}

# expect_groups COUNT STATE: that many attempts' groups ended so, and only killed ones were logged.
expect_groups() {
  [ "$(grep -c "\"group\": \"$2\"" results/verdict.json)" = "$1" ]
  [ "$(grep -c 'killed a process group' err)" = "$([ "$2" = killed ] && echo "$1" || echo 0)" ]
}

echo id,name > batch.csv

for filter in 'tee -a billing.log' "sed 's/^/[billing] /'" "sleep 0.3; sed 's/^/[billing] /'"; do
  step="a check that logs through a filter keeps its output: $filter"
  register 2 30 $(seq -f 't%g' 40) <<END
exec > >($filter) 2>&1
echo "checking \$1"
head -1 "\$1" | grep -q amount || { echo "column amount is missing"; exit 1; }
END
  expect_exit 1
  printf 'checking batch.csv\ncolumn amount is missing\n' | sh -c "$filter" > expected
  for output in results/*.log; do cmp expected "$output"; done
  [ "$(grep -cF '(rejected, rejected, rejected)' out)" = 40 ]
  expect_groups 120 exited
done

trap - EXIT
