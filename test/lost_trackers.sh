#!/bin/sh
# Runs the built program on many checks that leave a process and kill their tracker at once, so that
# this happens at every point of a start, and of the runner's search for survivors.
. "$(dirname "$0")/harness.sh"

cat > check.sh <<'END'
setsid flock -s -w 30 "$1" true > /dev/null 2>&1 &
kill -KILL $PPID
END
register '"reruns": 0' "$(numbered_teams 20 30 '"sh", "check.sh"' "$optional")"

# The survivors wait for the lock on their batch, which is held until the runner has exited.
step='every survivor is reported'
for round in $(seq 10); do
  for number in 1 2 3 4; do
    name=$round-$number
    run under "flock -o batch-$name" gate_into "results-$name" "batch-$name" &
  done
  wait
done

reported=$(cat results-*/verdict.json | grep -c '"group": "still_running"')
[ "$reported" = 800 ] || { echo "$reported of 800 survivors were reported"; exit 1; }
