#!/bin/sh
# Runs the built program on a good batch and a bad one, and looks at its output and its exit code.
. "$(dirname "$0")/harness.sh"

register '"reruns": 0' "$(team ads 60 '"grep", "^id,"')"

step='a good batch is released, and what its check printed is saved'
echo id,name > 'good batch.csv'
expect_exit 0 gate 'good batch.csv'
grep -qF release out
grep -qF id,name results/ads.1.log

step='a bad batch is held'
echo name > bad.csv
expect_exit 1 gate bad.csv
grep -qF 'hold: blocked by ads' out

step='a batch that changed is still held, and not left unfinished'
echo 'echo 3,BAD >> "$1"; exit 1' | register_script '"reruns": 0' 5 ads
expect_exit 1 gate bad.csv
printf 'ads  required  rejected  (rejected)\nhold: blocked by ads\n' | cmp - out

step='a team that is registered twice is refused'
register '"reruns": 0' \
  "$(team ads 5 '"true"')" "$(team billing 5 '"true"')" "$(team ads 5 '"true"' "$optional")"
expect_exit 2 gate bad.csv
grep -qF 'registered twice' err
[ ! -s out ]

step='a missing registry is refused'
rm teams.json
expect_exit 2 gate bad.csv
grep -qF 'no such file or folder' err

step='--help prints the usage'
expect_exit 0 "$PROGRAM" --help
grep -qF usage out
