import file_details
import system { FakeDisk }

with Fs, Disk, FileInfo, FileControl = FakeDisk.new()

fn reading_of(batch: Path) -> Reading {
  io.make_folders("out")
  read_batch(batch, io.stat("out") else panic("it was just made"))
}

fn digest_of(batch: Path) -> Text? {
  if reading_of(batch) is :whole(digest) { digest } else { none }
}

fn make_folder(top: Path, files: [(Str, Str)]) -> Text? {
  io.make_folders(top)
  for (name, contents) in files {
    if name.cut_last('/') is (parent, some(_)) { io.make_folders(inside(top, parent)) }
    io.save(inside(top, name), contents)
  }

  digest_of(top)
}

fn inside(top: Path, name: Str) -> Path { top.inside(name) else panic("a test's names are valid") }

test "a file's digest is the SHA-256 of its bytes" {
  io.save("batch", "abc")
  expect digest_of("batch")
    == "file:ba7816bf8f01cfea414140de5dae2223b00361a396177a9cb410ff61f20015ad"
}

test "an empty file isn't an empty folder" {
  io.save("file", "")
  expect make_folder("folder", []) is some(digest) and digest_of("file") != digest
}

// These are picked to run together: a and bc, ab and c, a/b and ab.
table Name | path: Str {
  a        | "a"
  ab       | "ab"
  hidden   | ".a"
  below    | "d/b"
  beside   | "db"
}

table Contents | text: Str {
  empty        | ""
  b            | "b"
  c            | "c"
  bc           | "bc"
}

type Files = Map<Name, Contents>

fn listed(files: Files) -> List<(Str, Str)> {
  files.map((name, contents) => (name.path, contents.text))
}

test "two folders have one digest exactly if they have the same paths and bytes" (
  files: Files,
  removed: Name?,
  added: (Name, Contents)?,
) {
  var others = copy files
  if removed is some(name) { _ = others.swap_remove(name) }
  if added is some((name, contents)) { others[name] = contents }
  first = make_folder("first", listed(files))
  _ = tasks.sleep(1h)
  io.make_folders("second/empty")
  second = make_folder("second", listed(others).reversed())
  expect first is not none and (first == second) == (files == others)
}

test "bytes can't move between a name and a file, or between files" {
  expect make_folder("a", [("a", "bc")]) != make_folder("b", [("ab", "c")])
  expect make_folder("c", [("a", "bc"), ("b", "")]) != make_folder("d", [("a", "b"), ("b", "c")])
}

test "links are followed, even out of the batch, and twice to one folder" {
  plain = make_folder("plain", [("a", "1"), ("b/x", "1"), ("c/x", "1")])
  _ = make_folder("store", [("x", "1")])
  io.make_folders("linked")
  file_details.make_symlink("../store/x", "linked/a")
  file_details.make_symlink("../store", "linked/b")
  file_details.make_symlink("b", "linked/c")
  expect digest_of("linked") == plain
  io.save("store/x", "2")
  expect digest_of("linked") is some(digest) and digest != plain
}

test "a batch that can't be read in full has no digest" {
  expect make_folder("batch", [("a", "1"), ("part/b", "2")]) is not none
  match each(0..4) {
    0 => file_details.make_symlink("nowhere", "batch/part/link")
    1 => file_details.make_symlink("..", "batch/part/link")
    2 => Fs.denied = ["batch/part/b"]
    else => Fs.denied = ["batch/part"]
  }

  expect reading_of("batch") is :unreadable
}

test "a batch that's gone has changed, even if a link to it is left" {
  file_details.make_symlink("batch", "link")
  expect reading_of("batch") is :changed and reading_of("link") is :changed
}

test "the run's own folder doesn't count, by any name" {
  digest = make_folder("batch", [("a", "1")])
  file_details.make_symlink("../out", "batch/results")
  io.save("out/ads.1.log", "fine")
  expect digest is not none and digest_of("batch") == digest
}

test "a read that's canceled isn't taken for a batch that can't be read" {
  io.save("batch", "abc")
  top = io.stat(".") else panic("there's a working folder")
  _ = tasks.within(0s, () => {
    expect read_batch("batch", top) fails io.Error { reason: :canceled, .. }
  })
}
