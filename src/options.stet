// The command line. The comments on `Options` and its fields are the text of `--help`.
import cli
import ./batches { BatchId }
import ./locations { Location }

// Runs every consumer team's check against a candidate batch.
// Exits with 0 to release the batch, and with 1 to hold it.
pub data Options {
  registry: cli.File,  // the JSON file that lists the teams
  out: cli.File,       // a new or empty folder for the results
  // an earlier run's results for this batch, whose verdicts are kept if they can be
  resume: cli.File?,
  batch_id: BatchId?,  // names the batch's version, so that its contents needn't be read
  batch: Location,     // the batch's path or URL, which each check gets as its last argument
}

pub Options is cli.Cli {
  registry as "--registry FILE",
  out as "--out FOLDER",
  resume as "--resume FOLDER",
  batch_id as "--batch-id TEXT",
  batch as "BATCH"
}
