// Sums up a batch's contents, so that this run and a later one can tell whether they've changed.
import codec
import io
import sha256 { Sha256 }
import system
import tasks

pub type Reading =
  | whole(digest: Text)
  | changed     // It's gone, or a file was changed, added or removed while it was being read.
  | unreadable  // It can't be read in full, for any other reason.

// Leaves out the folder `skipped`, by whatever name it's reached. It only fails if the task is
// canceled, since that says nothing about the batch.
pub fn read_batch(batch: Path, skipped: io.Stat) -> Reading {
  reading = read_unless_canceled(batch, skipped)
  if tasks.is_canceled() { fail io.error(batch, :canceled) }
  reading
}

fn read_unless_canceled(batch: Path, skipped: io.Stat) -> Reading {
  // If there's a pipe or a loop anywhere, this finds it before any time is spent on reading.
  at_start = hash_stats(batch, skipped) catch e { return reading_after(e) }
  reading = Reading.whole(hash_contents(batch, skipped)) catch e { reading_after(e) }

  // One file may have changed while a later one was being read.
  at_end = hash_stats(batch, skipped) catch _ { return :changed }
  if at_end == at_start { reading } else { :changed }
}

fn reading_after(problem: io.Error) -> Reading {
  if problem.reason is :changed | :missing { :changed } else { :unreadable }
}

fn hash_stats(batch: Path, skipped: io.Stat) -> [u8; 32] {
  var listing = Sha256.new(), above = List<io.Stat>()
  each_file(batch, "", skipped, edit above, (name, _, found) => {
    listing.add("{name}\0{found.inode} {found.size} {found.modified}\0")
  })

  listing.digest()
}

// The prefix tells a folder from a file that holds the same bytes as its listing.
fn hash_contents(batch: Path, skipped: io.Stat) -> Text {
  if stat_file_or_folder(batch, "").kind is :file { return "file:{codec.hex(hash_file(batch))}" }

  // No name has a zero byte, and every hash has the same size, so no two listings run together.
  var listing = Sha256.new(), above = List<io.Stat>()
  each_file(batch, "", skipped, edit above, (name, path, _) => {
    listing.add(concat([system.raw_name_bytes(name), "\0", hash_file(path)]))
  })

  "folder:{codec.hex(listing.digest())}"
}

// Visits the files at or beneath `path` in sorted order, through links. `name` is its path within
// the batch, and `above` has the folders that lead to it.
fn each_file(
  path: Path,
  name: Str,
  skipped: io.Stat,
  edit above: List<io.Stat>,
  visit: fn(Str, Path, io.Stat) fails io.Error,
) {
  found = stat_file_or_folder(path, name)
  if found.kind is :file { return visit(name, path, found) }
  if found.is_same_file(skipped) { return }
  if above.any(folder => folder.is_same_file(found)) { fail io.error(path, :invalid) }

  above.push(found)
  for child in io.list_names(path) {
    child_path: Path = "{path}/{child}"
    each_file(child_path.any_links(), "{name}/{child}", skipped, edit above, visit)
  }

  _ = above.pop()
}

// Nothing but a file or a folder is ever opened, since that could block, or disturb a pipe's
// writer.
fn stat_file_or_folder(path: Path, name: Str) -> io.Stat {
  claim if succeeds { result.kind is :file | :folder }

  stop_if_canceled(path)
  found = io.stat(path) else {
    // A link inside the batch may always have led nowhere. Anything else was there a moment ago.
    is_inner_link = not name.is_empty() and io.stat_no_follow(path)?.kind == :link
    fail io.error(path, if is_inner_link { :link } else { :missing })
  }

  if found.kind is not :file | :folder { fail io.error(path, :not_file) }
  found
}

fn hash_file(path: Path) -> [u8; 32] {
  file = io.open(path)
  var hash = Sha256.new()
  file.fail_if_changed(() => file.read_with(chunk => {
    stop_if_canceled(path)
    hash.add(chunk)
  }))

  hash.digest()
}

// A signal is only noticed in a wait.
fn stop_if_canceled(path: Path) {
  if not tasks.yield_now() { fail io.error(path, :canceled) }
}
