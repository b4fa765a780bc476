#!/bin/sh
# Runs the built program with many teams, and with a check that prints a lot.
set -eu
touch batch

# Each check waits until all of them have started, so they can only pass if they run at once.
teams=300
cat > meet.sh <<END
touch started/\$\$
until set -- started/*; [ \$# = $teams ]; do sleep 1; done
END
mkdir started
{
  echo '{"reruns": 0, "teams": ['
  for number in $(seq $teams); do
    [ "$number" = 1 ] || echo ,
    echo "{\"name\": \"t$number\", \"owners\": [\"ann\"], \"command\": [\"sh\", \"meet.sh\"],"
    echo '"timeout_seconds": 45}'
  done
  echo ']}'
} > many.json

# They get the file descriptors that README.md asks for, of which only the hard limit matters.
(
  ulimit -n $((5 * teams + 30))
  ulimit -Sn 64
  "$PROGRAM" --registry many.json --out many --batch-id v1 batch > out
)
[ "$(grep -c '"verdict": "passed"' many/verdict.json)" = $teams ]

# All of them can be carried, which takes no descriptors to speak of.
(ulimit -n 30; "$PROGRAM" --registry many.json --out again --resume many --batch-id v1 batch > out)
[ "$(grep -c ' carried$' out)" = $teams ]

# With too few, the run stops. The checks that did start would wait for the others.
rm started/*
code=0
(ulimit -n 100; "$PROGRAM" --registry many.json --out starved batch > out 2> err) || code=$?
[ "$code" = 3 ]
[ ! -e starved/verdict.json ]
grep -q 'for lack of file descriptors' err

cat > loud.json <<'END'
{"reruns": 0, "max_output_bytes": 200000000, "teams": [
  {"name": "loud", "owners": ["ann"], "command": ["sh", "-c", "head -c 200000000 /dev/zero"],
   "timeout_seconds": 45}
]}
END
"$PROGRAM" --registry loud.json --out loud batch > out
[ "$(wc -c < loud/loud.1.log)" = 200000000 ]
