#!/bin/sh
# Runs the built program on a flaky check, with a real command that tells its owners.
. "$(dirname "$0")/harness.sh"
touch batch

# register_flaky: the notify command is the script on standard input.
register_flaky() {
  cat > tell.sh
  rm -f tried
  echo '[ -e tried ] || { touch tried; exit 1; }' |
    register_script '"reruns": 2, "notify": ["sh", "tell.sh"]' 30 ads
}

step='a flaky check is reported'
echo 'echo "$@" > notice' | register_flaky
expect_exit 0 gate batch
[ "$(cat notice)" = 'ads results ann bo' ]

step='a notify command may finish its delivery in the background'
echo '(sleep 1; touch delivered) &' | register_flaky
expect_exit 0 gate batch
wait_for_file delivered
[ "$(grep -c 'killed\|error' err)" = 0 ]
