#!/bin/sh
# Runs the built program on real processes that hang, escape their group or outlive their check.
set -eu
trap 'echo "failed in: $step"; cat out err' EXIT
touch batch

# Registers one team, whose check is the script on standard input, with this time limit.
register() {
  cat > check.sh
  cat > teams.json <<END
{"reruns": 2, "notify": ["sh", "-c", "echo \"\$@\" > notice", "notify"], "teams": [
  {"name": "ads", "owners": ["ann", "bo"], "command": ["sh", "check.sh"], "timeout_seconds": $1}
]}
END
  rm -rf results lock
}

expect_exit() {
  code=0
  "$PROGRAM" --registry teams.json --out results batch > out 2> err || code=$?
  [ "$code" = "$1" ]
}

# Every process of an attempt inherits this lock, so it's free only once they're all gone.
take_lock='exec 9> lock; flock -n 9 || exit 7'

step='a hung group that ignores SIGTERM is gone before its rerun, even a process that left it'
register 1 <<END
$take_lock
trap '' TERM
setsid sleep 60 &
sleep 60
END
expect_exit 1
grep -qF '(timed_out, timed_out, timed_out)' out
[ "$(grep -c 'killed a process group' err)" = 3 ]
flock -n lock true

step='what a rejecting attempt leaves behind is killed before its rerun'
register 30 <<END
$take_lock
setsid sleep 60 > /dev/null 2>&1 &
exit 1
END
expect_exit 1
grep -qF '(rejected, rejected, rejected)' out
[ "$(grep -c 'killed a process group' err)" = 3 ]
flock -n lock true

step='a hung check is not rerun beside a process that outlived the tracker of its group'
cat > survive.sh <<'END'
trap '' TERM
for _ in $(seq 300); do [ -e seen ] || sleep 0.1; done
END
register 1 <<END
$take_lock
trap 'kill -KILL \$PPID' TERM
setsid sh survive.sh > /dev/null 2>&1 &
sleep 60 &
wait
END
expect_exit 1
touch seen
flock -w 10 lock true
grep -qF 'timed_out  (timed_out)' out
grep -qF '"group": "still_running"' results/verdict.json

step='such a process does not cost another team its reruns'
rm -r seen results
printf 'trap "" TERM\nsleep 60\n' > later.sh
cat > teams.json <<'END'
{"reruns": 1, "teams": [
  {"name": "ads", "owners": ["ann"], "command": ["sh", "check.sh"], "timeout_seconds": 1},
  {"name": "later", "owners": ["bo"], "command": ["sh", "later.sh"], "timeout_seconds": 3}
]}
END
expect_exit 1
touch seen
flock -w 10 lock true
grep -q '^ads .* (timed_out)' out
grep -q '^later .* (timed_out, timed_out)' out

step='of many attempts that lose their trackers together, each is reported as still running'
rm seen
register 30 <<END
exec 9> lock
flock -s 9
setsid sh survive.sh > /dev/null 2>&1 &
flock -s go true
kill -KILL \$PPID
END
entries=$(seq -s , -f '{"name": "t%g", "owners": ["ann"], "command": ["sh", "check.sh"],
  "timeout_seconds": 30}' 20)
echo "{\"reruns\": 1, \"teams\": [$entries]}" > teams.json
flock go sleep 1 &
expect_exit 1
touch seen
flock -w 10 lock true
[ "$(grep -c '"group": "still_running"' results/verdict.json)" = 20 ]

step='a child that the runner inherited is not taken for such a process'
printf 'trap "" TERM\nsleep 60\n' | register 0.5
bash -c 'exec "$PROGRAM" --registry teams.json --out results batch 2> >(cat > err)' > out || true
grep -qF '(timed_out, timed_out, timed_out)' out

step='a check that exits with 0 when it is told to stop has not passed'
register 1 <<'END'
trap 'exit 0' TERM
sleep 60 &
wait
END
expect_exit 1
grep -qF '(timed_out, timed_out, timed_out)' out

step='a check that dies by a signal has crashed'
echo 'kill -KILL $$' | register 30
expect_exit 1
grep -qF '"reason": "killed by signal 9"' results/verdict.json

step='a flaky check is reported, and both of its streams are kept in order'
register 30 <<'END'
echo "checking $1 for $REGION"
echo warning > /dev/stderr
echo done
[ -e tried ] || { touch tried; exit 1; }
END
export REGION=eu
expect_exit 0
printf 'checking batch for eu\nwarning\ndone\n' | cmp - results/ads.1.log
[ "$(cat notice)" = 'ads results ann bo' ]

step='a notify command may finish its delivery in the background'
rm tried
cp check.sh flaky.sh
register 30 < flaky.sh
sed -i 's/> notice/> notice; (sleep 1; touch delivered) \&/' teams.json
expect_exit 0
timeout 20 sh -c 'until [ -e delivered ]; do sleep 0.05; done'
[ "$(grep -c 'killed\|error' err)" = 0 ]

step='a program that cannot be run has crashed, with the reason and no output'
echo 'exit 0' > plain
echo 'exit 0' > script
chmod +x script
for case in './missing:no such file or folder' './plain:access is denied' \
  "./script:it isn't a program" "true\\\\u0000:it isn't a program"; do
  register 30 < /dev/null
  sed -i "s|\"sh\", \"check.sh\"|\"${case%:*}\"|" teams.json
  expect_exit 1
  grep -qF "\"reason\": \"couldn't start: ${case#*:}\"" results/verdict.json
  [ ! -s results/ads.1.log ]
done

step='a check gets no input'
echo 'cat' | register 30
echo 'for the runner' | expect_exit 0
[ ! -s results/ads.1.log ]

step='a check whose exit is only seen after its limit has timed out'
register 2 <<'END'
touch started
until [ -e suspended ]; do sleep 0.05; done
END
"$PROGRAM" --registry teams.json --out results batch > out 2> err &
runner=$!
timeout 20 sh -c 'until [ -e started ]; do sleep 0.05; done'
sleep 0.3
kill -STOP "$runner"
touch suspended
sleep 2
kill -CONT "$runner"
code=0
wait "$runner" || code=$?
[ "$code" = 1 ]
grep -qF '(timed_out, passed, passed)' out

step='a check cannot gain privileges'
echo 'grep -q "^NoNewPrivs:.1" /proc/self/status' | register 30
expect_exit 0

for signal in TERM KILL; do
  step="no check outlives a runner that gets SIG$signal"
  rm -f ready
  register 30 <<END
$take_lock
setsid sleep 60 &
touch ready
sleep 60
END
  "$PROGRAM" --registry teams.json --out results batch > out 2> err &
  runner=$!
  timeout 20 sh -c 'until [ -e ready ]; do sleep 0.05; done'
  kill -"$signal" "$runner"
  code=0
  wait "$runner" || code=$?
  [ "$(kill -l "$code")" = "$signal" ]
  flock -w 10 lock true
  [ ! -e results/verdict.json ]
done

trap - EXIT
