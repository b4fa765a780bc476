#!/bin/sh
# Tests the output and exit codes of the built program, $PROGRAM. It runs in an empty folder.
set -eu

# Runs a command, saves what it prints in the files out and err, and checks its exit code.
expect_exit() {
  expected_code=$1
  shift
  code=0
  "$@" > out 2> err || code=$?
  if [ "$code" != "$expected_code" ]; then
    echo "$*: expected exit code $expected_code, but got $code: $(cat err)"
    exit 1
  fi
}

expect_text() {
  grep -qF -- "$2" "$1" || { echo "expected '$2' in $1, but got: $(cat "$1")"; exit 1; }
}

cat > teams.json <<'END'
{"reruns": 0, "teams": [
  {"name": "ads", "owners": ["ann"], "command": ["grep", "^id,"], "timeout_seconds": 60}
]}
END

echo id,name > 'good batch.csv'
expect_exit 0 "$PROGRAM" --registry teams.json --out good 'good batch.csv'
expect_text out release
expect_text good/ads.1.log id,name

echo name > bad.csv
expect_exit 1 "$PROGRAM" --registry teams.json --out bad bad.csv
expect_text out 'hold: blocked by ads'

# After --, a batch's name isn't taken for an option.
sed 's/"^id,"/"--", "^id,"/' teams.json > dashes.json
echo name > ./--help
expect_exit 1 "$PROGRAM" --registry dashes.json --out dashes -- --help
expect_text out 'rejected'

# Nor does a check take it for one. Given --help, grep would exit with 0.
expect_exit 1 "$PROGRAM" --registry teams.json --out option -- --help
expect_text out 'rejected'

# Nor for an assignment, which awk would make before it passed its empty input.
sed 's|"grep", "^id,"|"awk", "/BAD/ {exit 1}"|' teams.json > awk.json
mkdir dt=2027-01-07
echo 1,BAD > dt=2027-01-07/part.csv
expect_exit 1 "$PROGRAM" --registry awk.json --out partition dt=2027-01-07/part.csv
expect_text out 'rejected'

# A check has no input, so this one would find a piped batch empty, and so in order.
sed 's/"grep", "^id,"/"sort", "-c"/' teams.json > sorted.json
for stream in - /dev/stdin; do
  printf 'b\na\n' | expect_exit 2 "$PROGRAM" --registry sorted.json --out piped "$stream"
done

# So would this one, if the pipe had another name.
sed 's/"grep", "^id,"/"sh", "-c", "! grep -q BAD \\"$0\\""/' teams.json > no_bad.json
ln -s /dev/stdin input
echo BAD | expect_exit 2 "$PROGRAM" --registry no_bad.json --out linked input
expect_text err "isn't a file or a folder"

expect_exit 2 "$PROGRAM" --registry missing.json --out unused bad.csv
expect_text err 'no such file or folder'

expect_exit 0 "$PROGRAM" --help
expect_text out usage
