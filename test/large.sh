#!/bin/sh
# Runs the built program with many teams, and with a check that prints a lot.
. "$(dirname "$0")/harness.sh"
touch batch

# Each check waits until all of them have started, so they can only pass if they run at once.
teams=300
cat > meet.sh <<END
touch started/\$\$
until set -- started/*; [ \$# = $teams ]; do sleep 1; done
END
mkdir started
register '"reruns": 0' "$(numbered_teams $teams 45 '"sh", "meet.sh"')"

step='they run on the file descriptors that README.md asks for, and only the hard limit matters'
(
  ulimit -n $((5 * teams + 30))
  ulimit -Sn 64
  expect_exit 0 gate_into many --batch-id v1 batch
)
[ "$(grep -c '"verdict": "passed"' many/verdict.json)" = $teams ]

step='all of them can be carried, which takes no descriptors to speak of'
expect_exit 0 with_descriptors 30 gate --resume many --batch-id v1 batch
[ "$(grep -c ' carried$' out)" = $teams ]

step='with too few the run stops, though the checks that did start would wait for the others'
rm started/*
expect_exit 3 with_descriptors 100 gate batch
[ ! -e results/verdict.json ]
grep -q 'for lack of file descriptors' err

step='200 MB of output is saved whole'
register '"reruns": 0, "max_output_bytes": 200000000' \
  "$(team loud 45 '"sh", "-c", "head -c 200000000 /dev/zero"')"
expect_exit 0 gate batch
[ "$(wc -c < results/loud.1.log)" = 200000000 ]
