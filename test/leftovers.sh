#!/bin/sh
# Runs the built program on checks that exit while a process of theirs is still running.
. "$(dirname "$0")/harness.sh"

# expect_groups COUNT STATE: that many attempts' groups ended so, and only killed ones were logged.
expect_groups() {
  [ "$(grep -c "\"group\": \"$2\"" results/verdict.json)" = "$1" ]
  [ "$(grep -c 'killed a process group' err)" = "$([ "$2" = killed ] && echo "$1" || echo 0)" ]
}

# expect_seconds LOW HIGH: every attempt took at least LOW seconds, and less than HIGH.
expect_seconds() {
  awk -F '[:,]' -v low="$1" -v high="$2" '
    /"seconds"/ { seen = 1; if ($2 + 0 < low || $2 + 0 >= high) { print; wrong = 1 } }
    END { exit wrong || !seen }' results/verdict.json
}

echo id,name > batch.csv

# Each team is one combination of a way to leave work to another process, how long that process
# waits, and how many lines it prints. The larger count is more than a pipe holds.
cases=$(
  for way in background filter buffering_filter stderr own_group own_session orphan silent; do
    for tenths in 0 3 9; do echo "$way-$tenths-1 $way-$tenths-30000"; done
  done
)
case_count=$(echo "$cases" | wc -w)

# expect_whole_output ENDING HELPER_CODE EXIT_CODE ATTEMPTS OUTCOME
expect_whole_output() {
  step="all that's printed in time is saved, if a check ends by '$1' and its helper exits with $2"
  export ENDING="$1" HELPER_CODE="$2"
  rm -f ./*.finished
  register_script '"reruns": 1' 30 $cases <<'END'
IFS=- read -r way tenths lines <<< "$TEAM"

# Every process inherits this lock, so a rerun that starts beside one of them crashes.
exec 9> "$TEAM.lock"
flock -n 9 || exit 7

helper() { sleep "0.$tenths"; "$@"; echo >> "$TEAM.finished"; exit "$HELPER_CODE"; }
export -f helper
export tenths

echo start
case $way in
  background) helper seq "$lines" & ;;
  filter) exec > >(helper cat); seq "$lines" ;;
  buffering_filter) exec > >(helper sort -n); seq "$lines" ;;
  stderr) helper seq "$lines" > /dev/stderr & ;;
  own_group) set -m; helper seq "$lines" & ;;
  own_session) setsid bash -c "helper seq $lines" & ;;
  orphan) (sleep 0.1; helper seq "$lines" &) & ;;
  silent) seq "$lines"; helper true > /dev/null 2>&1 & ;;
esac
eval "$ENDING"
END
  expect_exit "$3" gate batch.csv
  for name in $cases; do
    for attempt in $(seq "$4"); do
      { echo start; seq "${name##*-}"; } | cmp - "results/$name.$attempt.log"
    done
    [ "$(wc -l < "$name.finished")" = "$4" ]
  done
  [ "$(grep -c "\"outcome\": \"$5\"" results/verdict.json)" = $((case_count * $4)) ]
  expect_groups $((case_count * $4)) exited
}

expect_whole_output 'exit 0' 1 0 1 passed
expect_whole_output 'exit 1' 0 1 2 rejected
expect_whole_output 'exit 5' 0 1 1 crashed
expect_whole_output 'kill -KILL $$' 0 1 1 crashed

for filter in 'tee -a billing.log' "sed 's/^/[billing] /'" "sleep 0.3; sed 's/^/[billing] /'"; do
  step="a check that logs through a filter keeps its output: $filter"
  register_script '"reruns": 2' 30 $(seq -f 't%g' 40) <<END
exec > >($filter) 2>&1
echo "checking \$1"
head -1 "\$1" | grep -q amount || { echo "column amount is missing"; exit 1; }
END
  expect_exit 1 gate batch.csv
  printf 'checking batch.csv\ncolumn amount is missing\n' | sh -c "$filter" > expected
  for output in results/*.log; do cmp expected "$output"; done
  [ "$(grep -cF '(rejected, rejected, rejected)' out)" = 40 ]
  expect_groups 120 exited
done

step='a rerun sees the finished work of what the earlier attempt left, and starts once that is done'
register_script '"reruns": 1' 30 ads <<'END'
if [ -e tried ]; then test -e finished; exit; fi
touch tried
(sleep 0.5; touch finished) &
exit 1
END
expect_exit 0 gate batch.csv
grep -qF 'flaky  (rejected, passed)' out
expect_groups 2 exited
expect_seconds 0 2

step='what is left after 2 seconds is killed, and the check has still passed'
register_script '"reruns": 1' 30 ads <<'END'
(sleep 1; echo 'in time'; sleep 2; echo 'too late'; sleep 60) &
exit 0
END
expect_exit 0 gate batch.csv
grep -qF 'passed  (passed)' out
[ "$(cat results/ads.1.log)" = 'in time' ]
expect_groups 1 killed
expect_seconds 2 4

step='an attempt with a process running at its limit has timed out, whatever the check exited with'
register_script '"reruns": 1' 1 0 1 5 <<'END'
exec 9> "$TEAM.lock"
flock -n 9 || exit 7
sleep 60 &
exit "$TEAM"
END
expect_exit 1 gate batch.csv
[ "$(grep -cF 'timed_out  (timed_out, timed_out)' out)" = 3 ]
expect_groups 6 killed
expect_seconds 1 2

step='so has one whose leftover ignores SIGTERM, prints nowhere, and ends within the 2 seconds'
register_script '"reruns": 0' 1 ads <<'END'
trap '' TERM
sleep 1.5 > /dev/null 2>&1 &
exit 0
END
expect_exit 1 gate batch.csv
grep -qF 'timed_out  (timed_out)' out

step='at its limit a group has 2 seconds to clean up, even after the check itself has ended'
register_script '"reruns": 0' 1 check helper <<'END'
work() {
  trap 'sleep 1; echo "in time"; sleep 2; echo "too late"' TERM
  sleep 60 &
  wait
}
if [ "$TEAM" = check ]; then work; else work & wait; fi
END
expect_exit 1 gate batch.csv
for name in check helper; do [ "$(cat "results/$name.1.log")" = 'in time' ]; done
expect_groups 2 killed
expect_seconds 3 5

step='a check that leaves nothing behind is not waited for'
echo 'exit 1' | register_script '"reruns": 99' 30 ads
started=$(date +%s)
expect_exit 1 gate batch.csv
[ $(($(date +%s) - started)) -lt 10 ]
expect_groups 100 exited

# expect_no_wait EXIT_CODE OUTCOME: the check's output is also held by a process that isn't its own,
# like a server that it was handed to.
expect_no_wait() {
  step="a check that exits with $1 is not waited for because an outsider holds its output"
  rm -f pid held over
  register_script '"reruns": 0' 10 ads <<END
echo \$\$ > pid
until [ -e held ]; do sleep 0.05; done
seq 30000
exit $1
END
  timeout 30 sh -c '
    until [ -s pid ]; do sleep 0.05; done
    exec 3> "/proc/$(cat pid)/fd/1"
    touch held
    until [ -e over ]; do sleep 0.05; done' &
  expect_exit $(($1 != 0)) gate batch.csv
  touch over
  wait $!
  grep -qF "($2)" out
  seq 30000 | cmp - results/ads.1.log
  expect_seconds 0 2
}

expect_no_wait 0 passed
expect_no_wait 1 rejected
expect_no_wait 5 crashed

for signal in TERM KILL; do
  step="SIG$signal to the runner during the wait ends what was left, and leaves no verdict"
  rm -f ready
  register_script '"reruns": 1' 30 ads <<'END'
exec 9> lock
flock 9
exec > >(cat; touch ready; sleep 60)  # cat ends when the check has exited.
exit 0
END
  start_gate batch.csv
  wait_for_file ready
  expect_end_by "$signal"
  flock -w 10 lock true
done
