#!/bin/sh
# Runs the built program while the system refuses to start a check. strace stands in for a machine
# that's out of processes or memory, since root has no limit on processes.
. "$(dirname "$0")/harness.sh"
if ! strace -o /dev/null -e inject=vfork:error=EAGAIN true 2> /dev/null; then
  echo "strace can't make vfork fail here" > "$SKIP_FILE"
  exit 0
fi

register '"reruns": 0' \
  "$(team first 30 '"sh", "-c", "exec sleep 2"')" \
  "$(team second 30 '"./check"' "$optional")"
cp /bin/true check
touch batch

# traced_gate STRACE_OPTION...
traced_gate() { under "strace -f -o /dev/null $*" gate batch; }

# expect_stopped WHAT_RAN_OUT STRACE_OPTION...
expect_stopped() {
  step="the run stops for lack of $*"
  what=$1
  shift
  expect_exit 3 traced_gate "$@"
  grep -q "can't finish: .*$what" err
  [ ! -e results/verdict.json ]
  [ "$(grep -c crashed err)" = 0 ]
}

for shortage in EAGAIN:processes ENOMEM:memory 'ENFILE:file descriptors'; do
  error=${shortage%:*}
  expect_stopped "${shortage#*:}" -e "inject=vfork:error=$error:when=2"
  grep -qF 'killed a process group team="first"' err
  expect_stopped "${shortage#*:}" -P ./check -e "inject=execve:error=$error"
done

# The process that tracks a check can't be loaded, or the kernel kills it before the check starts.
expect_stopped memory -P /proc/self/exe -e inject=execve:error=ENOMEM
expect_stopped memory -e inject=getppid:signal=KILL

for error in ENOENT EACCES ENOEXEC ETXTBSY EIO; do
  step="a program that can't be run, with $error, has crashed"
  expect_exit 0 traced_gate -P ./check -e "inject=execve:error=$error"
  grep -q '^second .* (crashed)' out
done
