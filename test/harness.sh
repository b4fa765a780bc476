# What the shell scripts share. Each starts in an empty folder, with the built program in $PROGRAM.
# A script stops at the first command that fails, and then prints its $step and the last run's
# output.
set -eu
step='the setup'
trap '[ $? = 0 ] || { echo "failed in: $step"; cat out err; }' EXIT

# team NAME TIME_LIMIT COMMAND [MORE_FIELDS]: prints a team's entry. COMMAND is its words in JSON.
team() {
  printf '{"name": "%s", "owners": ["ann", "bo"], "timeout_seconds": %s, "command": [%s]%s}' \
    "$1" "$2" "$3" "${4:+, $4}"
}

# numbered_teams COUNT TIME_LIMIT COMMAND [MORE_FIELDS]: prints the entries of t1, t2 and so on.
numbered_teams() { seq -s , -f "$(team t%g "$2" "$3" "${4-}")" "$1"; }

optional='"required": false'

# register FIELDS ENTRY...: writes teams.json.
register() (
  fields=$1
  shift
  IFS=,
  printf '{%s, "teams": [%s]}\n' "$fields" "$*" > teams.json
)

# gate ARGUMENT...: runs the program on teams.json, with a new folder called results as its --out.
gate() {
  rm -rf results
  gate_into results "$@"
}

# gate_into FOLDER ARGUMENT...: the same with another folder, which isn't removed first.
gate_into() (become_gate "$@")

wrapper=
become_gate() { exec $wrapper "$PROGRAM" --registry teams.json --out "$@"; }

# under WRAPPER COMMAND...: runs `gate` or `gate_into` with the words of WRAPPER before the program.
under() (
  wrapper=$1
  shift
  "$@"
)

# with_descriptors LIMIT COMMAND...
with_descriptors() (
  ulimit -n "$1"
  shift
  "$@"
)

# run COMMAND...: saves what it prints in the files out and err, and its exit code in $code.
run() {
  code=0
  "$@" > out 2> err || code=$?
}

# expect_exit CODE COMMAND...
expect_exit() {
  expected_code=$1
  shift
  run "$@"
  [ "$code" = "$expected_code" ] || { echo "$*: exited with $code, not $expected_code"; return 1; }
}
