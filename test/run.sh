#!/bin/sh
# Runs the built program on a good batch and a bad one, and looks at its output and its exit code.
. "$(dirname "$0")/harness.sh"

register '"reruns": 0' "$(team ads 60 '"grep", "^id,"')"

step='a good batch is released, and what its check printed is saved'
echo id,name > 'good batch.csv'
expect_exit 0 gate 'good batch.csv'
grep -qF release out
grep -qF id,name results/ads.1.log

step='a bad batch is held'
echo name > bad.csv
expect_exit 1 gate bad.csv
grep -qF 'hold: blocked by ads' out

step="after --, a batch's name isn't taken for an option"
echo name > ./--help
register '"reruns": 0' "$(team ads 60 '"grep", "--", "^id,"')"
expect_exit 1 gate -- --help
grep -qF rejected out

step='nor does a check take it for one, though grep would exit with 0 if it were given --help'
register '"reruns": 0' "$(team ads 60 '"grep", "^id,"')"
expect_exit 1 gate -- --help
grep -qF rejected out

step='nor for an assignment, which awk would make before it passed its empty input'
mkdir dt=2027-01-07
echo 1,BAD > dt=2027-01-07/part.csv
register '"reruns": 0' "$(team ads 60 '"awk", "/BAD/ {exit 1}"')"
expect_exit 1 gate dt=2027-01-07/part.csv
grep -qF rejected out

step='a piped batch is refused, since a check has no input and this one would find it in order'
register '"reruns": 0' "$(team ads 60 '"sort", "-c"')"
for stream in - /dev/stdin; do printf 'b\na\n' | expect_exit 2 gate "$stream"; done

step='so is one whose pipe has another name'
ln -s /dev/stdin input
register '"reruns": 0' "$(team ads 60 '"sh", "-c", "! grep -q BAD \"$0\""')"
echo BAD | expect_exit 2 gate input
grep -qF "isn't a file or a folder" err

step='a missing registry is refused'
rm teams.json
expect_exit 2 gate bad.csv
grep -qF 'no such file or folder' err

step='--help prints the usage'
expect_exit 0 "$PROGRAM" --help
grep -qF usage out
