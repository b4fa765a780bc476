#!/bin/sh
# Runs the built program while the system refuses to start a check. strace stands in for a machine
# that's out of processes or memory, since root has no limit on processes.
set -eu
if ! strace -o /dev/null -e inject=vfork:error=EAGAIN true 2> /dev/null; then
  echo "strace can't make vfork fail here" > "$SKIP_FILE"
  exit 0
fi

trap 'echo "failed in: $step"; cat out err' EXIT

cat > teams.json <<'END'
{"reruns": 0, "teams": [
  {"name": "first", "owners": ["ann"], "command": ["sh", "-c", "exec sleep 2"],
   "timeout_seconds": 30},
  {"name": "second", "owners": ["bo"], "command": ["./check"], "timeout_seconds": 30,
   "required": false}
]}
END
cp /bin/true check
touch batch

# expect_exit CODE STRACE_OPTION...
expect_exit() {
  expected_code=$1
  shift
  rm -rf results
  code=0
  strace -f -o /dev/null "$@" "$PROGRAM" --registry teams.json --out results batch > out 2> err ||
    code=$?
  [ "$code" = "$expected_code" ]
}

# expect_stopped WHAT_RAN_OUT STRACE_OPTION...
expect_stopped() {
  step="the run stops for lack of $*"
  what=$1
  shift
  expect_exit 3 "$@"
  grep -q "can't finish: .*$what" err
  [ ! -e results/verdict.json ]
  [ "$(grep -c crashed err)" = 0 ]
}

for shortage in EAGAIN:processes ENOMEM:memory 'ENFILE:file descriptors'; do
  error=${shortage%:*}
  expect_stopped "${shortage#*:}" -e "inject=vfork:error=$error:when=2"
  grep -qF 'killed a process group team="first"' err
  expect_stopped "${shortage#*:}" -P ./check -e "inject=execve:error=$error"
done

# The process that tracks a check can't be loaded, or the kernel kills it before the check starts.
expect_stopped memory -P /proc/self/exe -e inject=execve:error=ENOMEM
expect_stopped memory -e inject=getppid:signal=KILL

for error in ENOENT EACCES ENOEXEC ETXTBSY EIO; do
  step="a program that can't be run, with $error, has crashed"
  expect_exit 0 -P ./check -e "inject=execve:error=$error"
  grep -q '^second .* (crashed)' out
done

trap - EXIT
