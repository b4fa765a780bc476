#!/bin/sh
# Runs the built program on many checks that leave a process and kill their tracker at once, so that
# this happens at every point of a start, and of the runner's search for survivors.
set -eu

cat > check.sh <<'END'
setsid flock -s -w 30 "$1" true > /dev/null 2>&1 &
kill -KILL $PPID
END
entries=$(seq -s , -f '{"name": "t%g", "owners": ["ann"], "command": ["sh", "check.sh"],
  "timeout_seconds": 30, "required": false}' 20)
echo "{\"reruns\": 0, \"teams\": [$entries]}" > teams.json

# The survivors wait for the lock on their batch, which is held until the runner has exited.
for round in $(seq 10); do
  for number in 1 2 3 4; do
    run=$round-$number
    flock -o "batch-$run" "$PROGRAM" --registry teams.json --out "results-$run" "batch-$run" \
      > /dev/null 2>&1 &
  done
  wait
done

reported=$(cat results-*/verdict.json | grep -c '"group": "still_running"')
[ "$reported" = 800 ] || { echo "$reported of 800 survivors were reported"; exit 1; }
