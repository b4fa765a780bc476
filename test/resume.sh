#!/bin/sh
# Resumes runs of the built program, with real checks, links and large outputs.
. "$(dirname "$0")/harness.sh"

# Lists every name below a folder, with its size and the time of its last change.
describe() { find "$1" -printf '%p %s %C@\n' | sort; }

mkdir batch store
echo 1,20 > store/orders.csv
ln -s ../store batch/part
echo 'echo x >> loud.runs; seq 10000000' > loud.sh
echo 'test -e up || exit 2; rm -r first' > tidy.sh
register '"reruns": 1, "max_output_bytes": 100000000' \
  "$(team loud 45 '"sh", "loud.sh"')" \
  "$(team tidy 45 '"sh", "tidy.sh"')"

step='a resume that is held again leaves the earlier results alone'
expect_exit 1 gate_into first batch
describe first > before
expect_exit 1 gate_into held --resume first batch
describe first | cmp - before

step='no route leads --out into the earlier folder'
ln -s first link
ln -s first/new dangling
for folder in link/new "$PWD/first/new" missing/../first/new first/new/../../other dangling; do
  expect_exit 2 gate_into "$folder" --resume first batch
  expect_exit 2 gate_into "$folder" --resume link batch
done
describe first | cmp - before

step='a pipe among the earlier results is refused, and not waited for'
for name in loud.1.log verdict.json; do
  rm "held/$name"
  mkfifo "held/$name"
  expect_exit 2 gate_into refused --resume held batch
  grep -qF "$name" err
done

step='a change behind a link is refused, though it keeps the size and the date'
cp -p store/orders.csv dated
echo 1,21 > store/orders.csv
touch -r dated store/orders.csv
expect_exit 2 gate_into refused --resume first batch
grep -qF "isn't the same batch: the contents differ" err
[ -z "$(ls -A refused)" ]

step='the new results stand alone, even if a check deletes the earlier ones'
echo 1,20 > store/orders.csv
touch up
expect_exit 0 gate_into second --resume first batch
grep -qx 'loud  required  passed  (passed) carried' out
expect_exit 0 gate_into third --resume second batch
[ "$(grep -c ' carried$' out)" = 2 ]
rm -r second
seq 10000000 | cmp - third/loud.1.log
[ "$(cat loud.runs)" = x ]

step='a batch that begins with a dash is resumed, and only a team whose variables changed runs'
printf 'id,amount\n1,\n2,20\n' > ./-b.csv
echo 'test "$1" = ./-b.csv || exit 2; test "$(grep -c ",$" "$1")" -le "$MAX_NULLS"' > nulls.sh
register '"reruns": 0' \
  "$(team same 5 '"sh", "nulls.sh"' '"env": {"MAX_NULLS": "1", "REGION": "eu"}')" \
  "$(team changed 5 '"sh", "nulls.sh"' '"env": {"MAX_NULLS": "1"}')"
expect_exit 0 gate_into dashed -- -b.csv
cmp - out <<'END'
same     required  passed  (passed)
changed  required  passed  (passed)
release
END
register '"reruns": 0' \
  "$(team same 5 '"sh", "nulls.sh"' '"env": {"REGION": "eu", "MAX_NULLS": "1"}')" \
  "$(team changed 5 '"sh", "nulls.sh"' '"env": {"MAX_NULLS": "0"}')"
expect_exit 1 gate --resume dashed -- -b.csv
cmp - out <<'END'
same     required  passed    (passed) carried
changed  required  rejected  (rejected)
hold: blocked by changed
END

step="the earlier folder can't take the new results, or be used again"
expect_exit 2 gate_into dashed/again --resume dashed -- -b.csv
grep -qF 'inside the earlier folder' err
[ ! -s out ]
expect_exit 2 gate_into dashed -- -b.csv
grep -qF "can't use the output folder" err
[ ! -s out ]
