#!/bin/sh
# Runs the built program and looks at what's saved of its checks' output, above all if it's long.
. "$(dirname "$0")/harness.sh"
touch batch.csv

# scripted NAME TIME_LIMIT SCRIPT: prints the entry of an optional team whose check is that script.
scripted() {
  echo "$3" > "$1.sh"
  team "$1" "$2" "\"sh\", \"$1.sh\"" "$optional"
}

step="both of a check's streams are kept in order, and its rerun leaves them alone"
register_script '"reruns": 2' 30 ads <<'END'
echo "checking $1 for $REGION"
echo warning > /dev/stderr
echo done
[ -e tried ] || { touch tried; exit 1; }
END
export REGION=eu
expect_exit 0 gate batch.csv
printf 'checking batch.csv for eu\nwarning\ndone\n' | cmp - results/ads.1.log

step='a check that removes its own output leaves the run unfinished'
echo 'echo checked; rm results/tidy.1.log' | register_script '"reruns": 0' 5 tidy
expect_exit 3 gate batch.csv
grep -qF tidy.1.log err
[ ! -s out ]

step='by default 20,000,000 bytes are kept, and a check that prints in a loop is stopped on time'
register '"reruns": 0' "$(scripted full 30 'head -c 20000000 /dev/zero')" \
  "$(scripted over 30 'head -c 20000000 /dev/zero; echo done')" \
  "$(scripted loop 1 'exec yes retrying')"
expect_exit 0 gate batch.csv
[ "$(wc -c < results/loop.1.log)" -le 20000040 ]
head -c 20000000 /dev/zero | cmp - results/full.1.log
{
  head -c 10000000 /dev/zero
  printf '\n[bytes left out: 5]\n'
  head -c 9999995 /dev/zero
  echo done
} | cmp - results/over.1.log
[ "$(grep -cF 'passed     (passed)' out)" = 2 ]
grep -q '^loop .* (timed_out)' out
[ "$(grep '"seconds"' results/verdict.json | tail -1 | tr -dc '0-9.' | cut -d . -f 1)" -le 2 ]

step='the first and last bytes of each attempt are kept, and a hung one keeps them too'
register '"reruns": 1, "max_output_bytes": 9' "$(scripted a 30 'printf 012345678')" \
  "$(scripted b 30 'printf 01234; printf 56789 >&2; exit 1')" \
  "$(scripted c 1 'printf abcdefghijklmnopqrstuvwxyz; exec sleep 60')"
expect_exit 0 gate batch.csv
printf 012345678 | cmp - results/a.1.log
for attempt in 1 2; do
  printf '01234\n[bytes left out: 1]\n6789' | cmp - "results/b.$attempt.log"
  printf 'abcde\n[bytes left out: 17]\nwxyz' | cmp - "results/c.$attempt.log"
done
[ "$(grep '"bytes_left_out"' results/verdict.json | tr -dc '0-9\n' | xargs)" = '0 1 1 17 17' ]

step='the parts are right when they take many reads and writes'
seq 3000000 > printed
register '"reruns": 0, "max_output_bytes": 7000001' "$(scripted numbers 30 'cat printed')"
expect_exit 0 gate batch.csv
{
  head -c 3500001 printed
  printf '\n[bytes left out: %d]\n' $(($(wc -c < printed) - 7000001))
  tail -c 3500000 printed
} | cmp - results/numbers.1.log

# The check measures the runner, which is its tracker's parent, and its own output so far.
step='neither memory nor the disk grows with what is left out, while the check runs'
register '"reruns": 0' "$(scripted flood 50 '
  runner=$(cut -d " " -f 4 /proc/$PPID/stat)
  peak_kb() { grep VmHWM "/proc/$runner/status" | tr -dc 0-9; }
  head -c 50000000 /dev/zero
  before=$(peak_kb)
  head -c 1000000000 /dev/zero
  [ $(($(peak_kb) - before)) -lt 10000 ] && [ "$(cat results/* | wc -c)" -le 20000040 ]')"
expect_exit 0 gate batch.csv
grep -qF '(passed)' out
grep -qF '"bytes_left_out": 1030000000' results/verdict.json
