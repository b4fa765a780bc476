# What the shell scripts share. Each starts in an empty folder, with the built program in $PROGRAM.
# A script stops at the first command that fails, and then prints its $step and the last run's
# output.
set -eu
step='the setup'
trap '[ $? = 0 ] || { echo "failed in: $step"; cat out err; }' EXIT

# team NAME TIME_LIMIT COMMAND [MORE_FIELDS]: prints a team's entry. COMMAND is its words in JSON.
team() {
  printf '{"name": "%s", "owners": ["ann", "bo"], "timeout_seconds": %s, "command": [%s]%s}' \
    "$1" "$2" "$3" "${4:+, $4}"
}

# numbered_teams COUNT TIME_LIMIT COMMAND [MORE_FIELDS]: prints the entries of t1, t2 and so on.
numbered_teams() { seq -s , -f "$(team t%g "$2" "$3" "${4-}")" "$1"; }

optional='"required": false'

# register FIELDS ENTRY...: writes teams.json.
register() (
  fields=$1
  shift
  IFS=,
  printf '{%s, "teams": [%s]}\n' "$fields" "$*" > teams.json
)

# register_script FIELDS TIME_LIMIT NAME...
# Every team's check is the bash script on standard input, which gets the team's name as $TEAM.
register_script() (
  fields=$1 limit=$2
  shift 2
  cat > check.sh
  entries=$(for name in "$@"; do
    team "$name" "$limit" "\"env\", \"TEAM=$name\", \"bash\", \"check.sh\""
    echo
  done | paste -sd ,)
  register "$fields" "$entries"
)

# gate ARGUMENT...: runs the program on teams.json, with a new folder called results as its --out.
gate() {
  rm -rf results
  gate_into results "$@"
}

# gate_into FOLDER ARGUMENT...: the same with another folder, which isn't removed first.
gate_into() (become_gate "$@")

wrapper=
become_gate() { exec $wrapper "$PROGRAM" --registry teams.json --out "$@"; }

# under WRAPPER COMMAND...: runs `gate` or `gate_into` with the words of WRAPPER before the program.
under() (
  wrapper=$1
  shift
  "$@"
)

# with_descriptors LIMIT COMMAND...
with_descriptors() (
  ulimit -n "$1"
  shift
  "$@"
)

# run COMMAND...: saves what it prints in the files out and err, and its exit code in $code.
run() {
  code=0
  "$@" > out 2> err || code=$?
}

# expect_exit CODE COMMAND...
expect_exit() {
  expected_code=$1
  shift
  run "$@"
  [ "$code" = "$expected_code" ] || { echo "$*: exited with $code, not $expected_code"; return 1; }
}

# start_gate ARGUMENT...: begins what `run gate` does in the background, as the process $runner.
start_gate() {
  rm -rf results
  become_gate results "$@" > out 2> err &
  runner=$!
}

# Waits for $runner, and saves its exit code in $code.
wait_for_gate() {
  code=0
  wait "$runner" || code=$?
}

# expect_end_by SIGNAL: sends it to $runner, which has to end by it and leave no verdict.
expect_end_by() {
  kill -"$1" "$runner"
  wait_for_gate
  [ "$(kill -l "$code")" = "$1" ]
  [ ! -e results/verdict.json ]
}

wait_for_file() { timeout 20 sh -c 'until [ -e "$1" ]; do sleep 0.05; done' sh "$1"; }
