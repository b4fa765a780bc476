import ./registry { Team }
import ./samples { ran, team }
import ./verdicts { Attempt }

test "the saved verdict has each attempt, and names its output" {
  run = TeamRun {
    team: Team { name: "ads", owners: ["ann"], command: ["check"], timeout_seconds: 1m },
    attempts: [
      Attempt { ending: :exited(1), group: :exited, duration: 1.5s },
      Attempt {
        ending: :timed_out,
        group: :killed,
        duration: 62s,
        output_bytes: 30,
        bytes_left_out: 17,
      },
    ],
    env_hash: none,
  }

  expect Report(Identity { location: "batch-7", id: "v1" }, [run]).to_json() == """
    \{
      "batch": "batch-7",
      "batch_id": "v1",
      "batch_digest": null,
      "decision": "hold",
      "blocked_by": [
        "ads"
      ],
      "teams": [
        \{
          "name": "ads",
          "owners": [
            "ann"
          ],
          "command": [
            "check"
          ],
          "env_hash": null,
          "timeout_seconds": 60,
          "required": true,
          "verdict": "timed_out",
          "carried_from": null,
          "earlier_verdict": null,
          "attempts": [
            \{
              "outcome": "rejected",
              "reason": "exited with 1",
              "group": "exited",
              "seconds": 1.5,
              "output": "ads.1.log",
              "output_bytes": 0,
              "bytes_left_out": 0
            },
            \{
              "outcome": "timed_out",
              "reason": "ran past its time limit",
              "group": "killed",
              "seconds": 62,
              "output": "ads.2.log",
              "output_bytes": 30,
              "bytes_left_out": 17
            }
          ]
        }
      ]
    }

    """
}

test "a carried team's line ends with one space and the word, however long the others are" {
  runs: List<TeamRun> = [
    TeamRun {
      ..ran(team("billing"), [:exited(0)]),
      carried_from: "first",
      earlier_verdict: :passed,
    },
    TeamRun { ..ran(team("ads"), [:exited(1), :exited(0)]), earlier_verdict: :crashed },
  ]

  expect Report(Identity { location: "batch" }, runs).summary() == """
    billing  required  passed  (passed) carried
    ads      required  flaky   (rejected, passed)
    release

    """
}
