#!/bin/sh
# Runs the built program on real processes that hang, escape their group or outlive their check.
. "$(dirname "$0")/harness.sh"
touch batch

# Every process of an attempt inherits this lock, so it's free only once they're all gone.
take_lock='exec 9> lock; flock -n 9 || exit 7'

step='a hung group that ignores SIGTERM is gone before its rerun, even a process that left it'
register_script '"reruns": 2' 1 ads <<END
$take_lock
trap '' TERM
setsid sleep 60 &
sleep 60
END
expect_exit 1 gate batch
grep -qF '(timed_out, timed_out, timed_out)' out
[ "$(grep -c 'killed a process group' err)" = 3 ]
flock -n lock true

step='what a rejecting attempt leaves behind is killed before its rerun'
register_script '"reruns": 2' 30 ads <<END
$take_lock
setsid sleep 60 > /dev/null 2>&1 &
exit 1
END
expect_exit 1 gate batch
grep -qF '(rejected, rejected, rejected)' out
[ "$(grep -c 'killed a process group' err)" = 3 ]
flock -n lock true

step='a hung check is not rerun beside a process that outlived the tracker of its group'
cat > survive.sh <<'END'
trap '' TERM
for _ in $(seq 300); do [ -e seen ] || sleep 0.1; done
END
register_script '"reruns": 2' 1 ads <<END
$take_lock
trap 'kill -KILL \$PPID' TERM
setsid sh survive.sh > /dev/null 2>&1 &
sleep 60 &
wait
END
expect_exit 1 gate batch
touch seen
flock -w 10 lock true
grep -qF 'timed_out  (timed_out)' out
grep -qF '"group": "still_running"' results/verdict.json

step='such a process does not cost another team its reruns'
rm seen
printf 'trap "" TERM\nsleep 60\n' > later.sh
register '"reruns": 1' "$(team ads 1 '"bash", "check.sh"')" "$(team later 3 '"sh", "later.sh"')"
expect_exit 1 gate batch
touch seen
flock -w 10 lock true
grep -q '^ads .* (timed_out)' out
grep -q '^later .* (timed_out, timed_out)' out

step='of many attempts that lose their trackers together, each is reported as still running'
rm seen
register_script '"reruns": 1' 30 $(seq -f 't%g' 20) <<END
exec 9> lock
flock -s 9
setsid sh survive.sh > /dev/null 2>&1 &
flock -s go true
kill -KILL \$PPID
END
flock go sleep 1 &
expect_exit 1 gate batch
touch seen
flock -w 10 lock true
[ "$(grep -c '"group": "still_running"' results/verdict.json)" = 20 ]

step='a child that the runner inherited is not taken for such a process'
printf 'trap "" TERM\nsleep 60\n' | register_script '"reruns": 2' 0.5 ads
echo 'exec "$@" 2> >(cat > err)' > filtered.sh
under 'bash filtered.sh' gate batch > out || true
grep -qF '(timed_out, timed_out, timed_out)' out

step='a check that exits with 0 when it is told to stop has not passed'
register_script '"reruns": 2' 1 ads <<'END'
trap 'exit 0' TERM
sleep 60 &
wait
END
expect_exit 1 gate batch
grep -qF '(timed_out, timed_out, timed_out)' out

step='a check that dies by a signal has crashed'
echo 'kill -KILL $$' | register_script '"reruns": 2' 30 ads
expect_exit 1 gate batch
grep -qF '"reason": "killed by signal 9"' results/verdict.json

step='a check whose exit is only seen after its limit has timed out'
register_script '"reruns": 2' 2 ads <<'END'
touch started
until [ -e suspended ]; do sleep 0.05; done
END
start_gate batch
wait_for_file started
sleep 0.3
kill -STOP "$runner"
touch suspended
sleep 2
kill -CONT "$runner"
wait_for_gate
[ "$code" = 1 ]
grep -qF '(timed_out, passed, passed)' out

for signal in TERM KILL; do
  step="no check outlives a runner that gets SIG$signal"
  rm -f ready
  register_script '"reruns": 2' 30 ads <<END
$take_lock
setsid sleep 60 &
touch ready
sleep 60
END
  start_gate batch
  wait_for_file ready
  expect_end_by "$signal"
  flock -w 10 lock true
done
