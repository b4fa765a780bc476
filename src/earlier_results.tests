import system { FakeDisk, FakeLog }
import ./gate { TeamRun }
import ./samples
import ./verdicts { Attempt }

with Fs, Disk, FileInfo, FileControl = FakeDisk.new(), Log = FakeLog.new()

const batch = Identity { location: "batch", id: "v1" }
const ads = samples.team("ads")

// The run has one flaky team, whose two attempts each printed `output`.
fn earlier_with(output: [u8]) -> EarlierResults {
  io.make_folders("first")
  for number in 1..=2 { io.save("first/ads.{number}.log", output) }
  attempts = [1, 0].map(code => {
    Attempt { ending: :exited(code), group: :exited, duration: 1s, output_bytes: output.size }
  })

  saved = SavedRun { batch, runs: [TeamRun { team: ads, attempts, env_hash: none }] }
  EarlierResults { name: "first", folder: io.Folder.open_to_read("first"), saved }
}

test "an output is copied unchanged, whatever its size" {
  size = each(0, 1, piece_bytes, piece_bytes + 1, 3 * piece_bytes - 1)
  output = List.filled_by(size, at => u8(at % 251))
  _ = earlier_with(output).carry_over([ads], batch, Results.create("out"))
  expect io.read("out/ads.1.log") == output and io.read("out/ads.2.log") == output
}

test "an output that's lost while the batch is being read leaves no copies behind" {
  earlier = earlier_with("fine")
  if each(true, false) { io.remove("first/ads.2.log") } else { io.save("first/ads.2.log", "") }
  expect earlier.carry_over([ads], batch, Results.create("out")) fails LostOutput { .. }
  expect io.list_names("out").is_empty()
}

test "a full disk isn't blamed on the earlier results" {
  earlier = earlier_with("fine")
  results = Results.create("out")
  Fs.free_bytes = 0
  expect earlier.carry_over([ads], batch, results) fails io.Error { reason: :full, .. }
}
