#!/bin/sh
# Gives teams their own variables, and sees what real checks get.
set -eu
trap 'echo "failed in: $step"; cat out err' EXIT

# team NAME COMMAND MORE_FIELDS
team() {
  printf '{"name": "%s", "owners": ["ann"], "timeout_seconds": 30, "command": [%s]%s}' \
    "$1" "$2" "${3:+, $3}"
}

# expect_exit CODE REGISTRY_FIELDS TEAM...
expect_exit() {
  expected_code=$1
  fields=$2
  shift 2
  (IFS=,; printf '{%s, "teams": [%s]}' "$fields" "$*") > teams.json
  rm -rf results
  code=0
  "$PROGRAM" --registry teams.json --out results ${resume:+--resume "$resume"} batch.csv > out 2> err || code=$?
  [ "$code" = "$expected_code" ]
}

printf 'id,amount\n1,\n2,20\n3,\n' > batch.csv
unset MAX_NULLS DB_URL resume

step='teams that share a script each get their own value'
cat > nulls.sh <<'END'
test -n "$MAX_NULLS" || exit 2
test "$(grep -c ',$' "$1")" -le "$MAX_NULLS"
END
expect_exit 1 '"reruns": 2' \
  "$(team strict '"sh", "nulls.sh"' '"env": {"MAX_NULLS": "1"}')" \
  "$(team lax '"sh", "nulls.sh"' '"env": {"MAX_NULLS": "2"}')" \
  "$(team plain '"sh", "nulls.sh"' '"required": false')" \
  "$(team empty '"sh", "nulls.sh"' '"required": false, "env": {}')"
cmp - out <<'END'
strict  required  rejected  (rejected, rejected, rejected)
lax     required  passed    (passed)
plain   optional  crashed   (crashed)
empty   optional  crashed   (crashed)
hold: blocked by strict
END

step="values are passed exactly, beside the runner's variables or in place of them"
cat > exact.sh <<'END'
test "${EMPTY-unset}" = "" || exit 1
test "$WORDS" = ' $HOME "a=b"
é ' || exit 1
test "$_k9,$_K9" = lower,upper || exit 1
test "$HOME,$KEPT,$STET_OWN" = /home/billing,kept,own || exit 1
test "$(grep -zc ^HOME= /proc/$$/environ)" = 1 || exit 1
test "$#,$1" = 1,batch.csv || exit 1
env | grep -q '^PATH='
END
export KEPT=kept
expect_exit 0 '"reruns": 0' "$(team exact '"sh", "exact.sh"' '"env": {
  "EMPTY": "", "WORDS": " $HOME \"a=b\"\n\u00e9 ", "_k9": "lower", "_K9": "upper",
  "HOME": "/home/billing", "STET_OWN": "own"
}')"

step="a program is looked up in its team's PATH"
echo 'test "$PATH" = /nowhere' > path.sh
mkdir tools
cp /bin/true tools/own
expect_exit 1 '"reruns": 1' \
  "$(team lost '"true"' '"env": {"PATH": "/nowhere"}')" \
  "$(team found '"true"' '"env": {"PATH": "/nowhere:/usr/bin:/bin"}')" \
  "$(team full '"/bin/sh", "path.sh"' '"env": {"PATH": "/nowhere"}')" \
  "$(team near '"own"' '"env": {"PATH": "tools"}')" \
  "$(team empty '"true"' '"env": {"PATH": ""}')" \
  "$(team plain '"true"' '')"
cmp - out <<'END'
lost   required  crashed  (crashed)
found  required  passed   (passed)
full   required  passed   (passed)
near   required  passed   (passed)
empty  required  crashed  (crashed)
plain  required  passed   (passed)
hold: blocked by lost, empty
END
[ -z "$(grep -r nowhere results err)" ]

step='a rerun gets them and notify does not, and only what the check prints is saved'
echo 'echo "$DB_URL" >> seen; echo "region $DB_REGION"; test "$(wc -l < seen)" -gt 1' > db.sh
echo 'echo "$1 ${DB_URL-unset}" >> told' > tell.sh
expect_exit 0 '"reruns": 1, "notify": ["sh", "tell.sh"]' "$(team billing '"sh", "db.sh"' \
  '"env": {"DB_URL": "postgres://billing:hunter2@db/orders", "DB_REGION": "north-9"}')"
[ "$(grep -cx 'postgres://billing:hunter2@db/orders' seen)" = 2 ]
[ "$(cat told)" = 'billing unset' ]
[ "$(cat results/billing.2.log)" = 'region north-9' ]
[ -z "$(grep -e north-9 -e hunter2 results/verdict.json out err)" ]

step='variables that are too large to pass crash their own check alone'
many=$(seq 10000 | sed 's/.*/"V&": "&"/' | paste -sd,)
expect_exit 1 '"reruns": 1' \
  "$(team huge '"true"' "\"env\": {\"A\": \"$(seq -s hunter2 1000000)\"}")" \
  "$(team many '"sh", "-c", "test $V1,$V10000 = 1,10000"' "\"env\": {$many}")"
cmp - out <<'END'
huge  required  crashed  (crashed)
many  required  passed   (passed)
hold: blocked by huge
END
[ -z "$(grep -r hunter2 results err)" ]

step="a pass isn't carried to a stricter value, though another team's is"
expect_exit 0 '"reruns": 0' \
  "$(team changed '"sh", "nulls.sh"' '"env": {"MAX_NULLS": "2"}')" \
  "$(team same '"sh", "nulls.sh"' '"env": {"MAX_NULLS": "2", "DB_URL": "hunter2"}')"
mv results first
resume=first
expect_exit 1 '"reruns": 0' \
  "$(team changed '"sh", "nulls.sh"' '"env": {"MAX_NULLS": "1"}')" \
  "$(team same '"sh", "nulls.sh"' '"env": {"DB_URL": "hunter2", "MAX_NULLS": "2"}')"
cmp - out <<'END'
changed  required  rejected  (rejected)
same     required  passed    (passed) carried
hold: blocked by changed
END
[ -z "$(grep -r hunter2 first results err)" ]

trap - EXIT
