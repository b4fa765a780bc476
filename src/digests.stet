// Sums up a batch's contents, so that a later run can tell whether they've changed.
import codec
import io
import sha256 { Sha256 }
import system
import tasks

// Returns none if the batch can't be read in full. It only fails if the task is canceled, since
// that says nothing about the batch.
pub fn digest_of(batch: Path) -> Text? {
  read_batch(batch) catch e {
    if tasks.is_canceled() { fail e }
    none
  }
}

// The prefix tells a folder from a file that holds the same bytes as its listing.
fn read_batch(batch: Path) -> Text {
  found = look_up(batch)
  if found.kind is :file { return "file:{codec.hex(hash_file(batch))}" }

  // If there's a pipe or a loop anywhere, this finds it before any time is spent on reading.
  var above = List<io.Stat>()
  each_file(batch, "", edit above, (_, _) => {})

  // No name has a zero byte, and every hash has the same size, so no two listings run together.
  var listing = Sha256.new()
  each_file(batch, "", edit above, (name, path) => {
    listing.add(concat([system.raw_name_bytes(name), "\0", hash_file(path)]))
  })

  "folder:{codec.hex(listing.digest())}"
}

// Visits the files at or beneath `path` in sorted order, through links. `name` is its path within
// the batch, and `above` has the folders that lead to it.
fn each_file(
  path: Path,
  name: Str,
  edit above: List<io.Stat>,
  visit: fn(Str, Path) fails io.Error,
) {
  found = look_up(path)
  if found.kind is :file { return visit(name, path) }
  if above.any(folder => folder.is_same_file(found)) { fail io.error(path, :invalid) }

  above.push(found)
  for child in io.list_names(path) {
    child_path: Path = "{path}/{child}"
    each_file(child_path.any_links(), "{name}/{child}", edit above, visit)
  }

  _ = above.pop()
}

// Nothing but a file or a folder is ever opened, since that could block, or disturb a pipe's
// writer.
fn look_up(path: Path) -> io.Stat {
  claim if succeeds { result.kind is :file | :folder }

  stop_if_canceled(path)
  found = io.stat(path) else fail io.error(path, :missing)
  if found.kind is not :file | :folder { fail io.error(path, :not_file) }
  found
}

fn hash_file(path: Path) -> [u8; 32] {
  file = io.open(path)
  var hash = Sha256.new()
  file.fail_if_changed(() => file.read_with(chunk => {
    stop_if_canceled(path)
    hash.add(chunk)
  }))

  hash.digest()
}

// A signal is only noticed in a wait.
fn stop_if_canceled(path: Path) {
  if not tasks.yield_now() { fail io.error(path, :canceled) }
}
