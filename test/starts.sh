#!/bin/sh
# Runs the built program on checks that can't be started, and looks at what the others start with.
. "$(dirname "$0")/harness.sh"
touch batch

step='a program that cannot be run has crashed, with the reason and no output'
echo 'exit 0' > plain
echo 'exit 0' > script
chmod +x script
for case in './missing:no such file or folder' './plain:access is denied' \
  "./script:it isn't a program" "true\\u0000:it isn't a program"; do
  register '"reruns": 2' "$(team ads 30 "\"${case%:*}\"")"
  expect_exit 1 gate batch
  grep -qF "\"reason\": \"couldn't start: ${case#*:}\"" results/verdict.json
  [ ! -s results/ads.1.log ]
done

step='a check gets no input'
echo 'cat' | register_script '"reruns": 2' 30 ads
echo 'for the runner' | expect_exit 0 gate batch
[ ! -s results/ads.1.log ]

step='a check cannot gain privileges'
echo 'grep -q "^NoNewPrivs:.1" /proc/self/status' | register_script '"reruns": 2' 30 ads
expect_exit 0 gate batch
