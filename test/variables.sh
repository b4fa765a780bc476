#!/bin/sh
# Gives teams their own variables, and sees what real checks get.
. "$(dirname "$0")/harness.sh"

printf 'id,amount\n1,\n2,20\n3,\n' > batch.csv
unset MAX_NULLS DB_URL

step='teams that share a script each get their own value'
cat > nulls.sh <<'END'
test -n "$MAX_NULLS" || exit 2
test "$(grep -c ',$' "$1")" -le "$MAX_NULLS"
END
register '"reruns": 2' \
  "$(team strict 30 '"sh", "nulls.sh"' '"env": {"MAX_NULLS": "1"}')" \
  "$(team lax 30 '"sh", "nulls.sh"' '"env": {"MAX_NULLS": "2"}')" \
  "$(team plain 30 '"sh", "nulls.sh"' "$optional")" \
  "$(team empty 30 '"sh", "nulls.sh"' '"required": false, "env": {}')"
expect_exit 1 gate batch.csv
cmp - out <<'END'
strict  required  rejected  (rejected, rejected, rejected)
lax     required  passed    (passed)
plain   optional  crashed   (crashed)
empty   optional  crashed   (crashed)
hold: blocked by strict
END

step="values are passed exactly, beside the runner's variables or in place of them"
cat > exact.sh <<'END'
test "${EMPTY-unset}" = "" || exit 1
test "$WORDS" = ' $HOME "a=b"
é ' || exit 1
test "$_k9,$_K9" = lower,upper || exit 1
test "$HOME,$KEPT,$STET_OWN" = /home/billing,kept,own || exit 1
test "$(grep -zc ^HOME= /proc/$$/environ)" = 1 || exit 1
test "$#,$1" = 1,batch.csv || exit 1
env | grep -q '^PATH='
END
export KEPT=kept
register '"reruns": 0' "$(team exact 30 '"sh", "exact.sh"' '"env": {
  "EMPTY": "", "WORDS": " $HOME \"a=b\"\n\u00e9 ", "_k9": "lower", "_K9": "upper",
  "HOME": "/home/billing", "STET_OWN": "own"
}')"
expect_exit 0 gate batch.csv

step="a program is looked up in its team's PATH"
echo 'test "$PATH" = /nowhere' > path.sh
mkdir tools
cp /bin/true tools/own
register '"reruns": 1' \
  "$(team lost 30 '"true"' '"env": {"PATH": "/nowhere"}')" \
  "$(team found 30 '"true"' '"env": {"PATH": "/nowhere:/usr/bin:/bin"}')" \
  "$(team full 30 '"/bin/sh", "path.sh"' '"env": {"PATH": "/nowhere"}')" \
  "$(team near 30 '"own"' '"env": {"PATH": "tools"}')" \
  "$(team empty 30 '"true"' '"env": {"PATH": ""}')" \
  "$(team plain 30 '"true"')"
expect_exit 1 gate batch.csv
cmp - out <<'END'
lost   required  crashed  (crashed)
found  required  passed   (passed)
full   required  passed   (passed)
near   required  passed   (passed)
empty  required  crashed  (crashed)
plain  required  passed   (passed)
hold: blocked by lost, empty
END
[ -z "$(grep -r nowhere results err)" ]

step='a rerun gets them and notify does not, and only what the check prints is saved'
echo 'echo "$DB_URL" >> seen; echo "region $DB_REGION"; test "$(wc -l < seen)" -gt 1' > db.sh
echo 'echo "$1 ${DB_URL-unset}" >> told' > tell.sh
register '"reruns": 1, "notify": ["sh", "tell.sh"]' "$(team billing 30 '"sh", "db.sh"' \
  '"env": {"DB_URL": "postgres://billing:hunter2@db/orders", "DB_REGION": "north-9"}')"
expect_exit 0 gate batch.csv
[ "$(grep -cx 'postgres://billing:hunter2@db/orders' seen)" = 2 ]
[ "$(cat told)" = 'billing unset' ]
[ "$(cat results/billing.2.log)" = 'region north-9' ]
[ -z "$(grep -e north-9 -e hunter2 results/verdict.json out err)" ]

step='variables that are too large to pass crash their own check alone'
many=$(seq 10000 | sed 's/.*/"V&": "&"/' | paste -sd,)
register '"reruns": 1' \
  "$(team huge 30 '"true"' "\"env\": {\"A\": \"$(seq -s hunter2 1000000)\"}")" \
  "$(team many 30 '"sh", "-c", "test $V1,$V10000 = 1,10000"' "\"env\": {$many}")"
expect_exit 1 gate batch.csv
cmp - out <<'END'
huge  required  crashed  (crashed)
many  required  passed   (passed)
hold: blocked by huge
END
[ -z "$(grep -r hunter2 results err)" ]

step="a pass isn't carried to a stricter value, though another team's is"
register '"reruns": 0' \
  "$(team changed 30 '"sh", "nulls.sh"' '"env": {"MAX_NULLS": "2"}')" \
  "$(team same 30 '"sh", "nulls.sh"' '"env": {"MAX_NULLS": "2", "DB_URL": "hunter2"}')"
expect_exit 0 gate batch.csv
mv results first
register '"reruns": 0' \
  "$(team changed 30 '"sh", "nulls.sh"' '"env": {"MAX_NULLS": "1"}')" \
  "$(team same 30 '"sh", "nulls.sh"' '"env": {"DB_URL": "hunter2", "MAX_NULLS": "2"}')"
expect_exit 1 gate --resume first batch.csv
cmp - out <<'END'
changed  required  rejected  (rejected)
same     required  passed    (passed) carried
hold: blocked by changed
END
[ -z "$(grep -r hunter2 first results err)" ]
