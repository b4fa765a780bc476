import system { FakeDisk }

with Fs, Disk, FileInfo, FileControl = FakeDisk.new()

fn save_a_run() {
  results = Results.create("runs/out")
  for number in 1..=2 { results.create_output("ads", number).add("attempt {number}") }
  results.save_verdict("release")
}

fn expect_whole_run() {
  expect io.read_text("runs/out/verdict.json") == "release"
  for number in 1..=2 {
    expect io.read_text("runs/out/ads.{number}.log") == "attempt {number}"
  }
}

test "a run that was saved survives a power cut" {
  save_a_run()
  Disk.restart(each(0..10))
  expect_whole_run()
}

test "a power cut at any step leaves the whole run, or no verdict" {
  most_changes = 24
  Disk.power_loss_after = each(0..=most_changes)
  save_a_run() catch _ {}
  expect Disk.changes_tried < most_changes  // So every step has had its turn.

  Disk.restart(each(0..10))
  if io.exists("runs/out/verdict.json") { expect_whole_run() }
}

test "every name that a team may have gives every attempt a file" {
  name = TeamName.of("x".repeat(each(1..=300))) else return
  number = each(1, Int.max_value())
  Results.create("out").create_output(name, number).add("fine")
  expect io.read_text("out/{output_name(name, number)}") == "fine"
}
