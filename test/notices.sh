#!/bin/sh
# Runs the built program on a flaky check, with a real command that tells its owners.
. "$(dirname "$0")/harness.sh"
touch batch

# register_flaky: the notify command is the script on standard input.
register_flaky() {
  cat > tell.sh
  rm -f tried
  echo '[ -e tried ] || { touch tried; exit 1; }' |
    register_script '"reruns": 2, "notify": ["sh", "tell.sh"]' 30 ads
}

step='a flaky check is reported'
echo 'echo "$@" > notice' | register_flaky
expect_exit 0 gate batch
[ "$(cat notice)" = 'ads results ann bo' ]

step='a notify command may finish its delivery in the background'
echo '(sleep 1; touch delivered) &' | register_flaky
expect_exit 0 gate batch
wait_for_file delivered
[ "$(grep -c 'killed\|error' err)" = 0 ]

step='a notice that fails is logged, and the verdicts stand'
echo 'test -e a.tried || { touch a.tried; exec sleep 30; }' > a.sh
echo 'test -e b.tried && exit 2; touch b.tried; exit 1' > b.sh
echo 'echo x >> c.runs; test "$(wc -l < c.runs)" -eq 2' > c.sh
register '"reruns": 2, "notify": ["false"]' \
  "$(team a 1 '"sh", "a.sh"')" "$(team b 5 '"sh", "b.sh"')" "$(team c 5 '"sh", "c.sh"')"
expect_exit 1 gate batch
grep -qF "weren't told" err
cmp - out <<'END'
a  required  timed_out  (timed_out, passed, passed)
b  required  crashed    (rejected, crashed)
c  required  flaky      (rejected, passed, rejected)
hold: blocked by a, b
END
