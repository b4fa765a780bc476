// The batch that a run judges. Producers fix batches in place, so its location isn't enough to
// identify it.
import io
import ./digests { Reading }
import ./locations { Location }

// An empty one is most likely a shell variable that wasn't set.
pub type BatchId = Text where not it.is_empty(), "can't be empty"

// `location` is as the checks get it.
pub data Batch { location: Text, contents: Contents }

// What the run knows of a batch's contents.
pub type Contents =
  | named(BatchId)           // The id stands in for them, so they're never read.
  | remote                   // They're at a URL, which only the checks can read.
  | not_yet_read(Path)       // They'll be read once the run has begun.
  | was_read(Path, Reading)  // This is how they were before any check started.

// Fails unless the location is a URL, or leads to a file or a folder. The contents aren't read yet,
// since that may take long.
pub fn Batch.find(given: Location, id: BatchId?) -> Batch {
  claim if succeeds { result.id() == id and result.contents is not :was_read(_, _) }

  location = locations.as_operand(given.text())
  path = locations.find_on_this_machine(location, locations.as_path(given))
  if id is some(name) { return Batch { location, contents: :named(name) } }
  Batch { location, contents: if path is some(found) { :not_yet_read(found) } else { :remote } }
}

pub fn Batch.id(self) -> BatchId? {
  if @contents is :named(id) { id } else { none }
}

// Reads the contents if they're due to be read, leaving out the run's own folder of results.
pub fn Batch.with_contents_read(self, results_folder: io.Stat) -> Batch {
  claim if succeeds { result.location == @location }
  claim if @contents is :not_yet_read(path) {
    if succeeds {
      any digests.read_batch(read_at, _) returned reading {
        read_at == path and result.contents == :was_read(path, reading)
      }
    }
  } else {
    digests.read_batch never called and succeeds and result == self
  }

  :not_yet_read(path) = @contents else return self
  Batch { ..self, contents: :was_read(path, digests.read_batch(path, results_folder)) }
}

pub data Changed {}

pub Changed is Shown {
  fn text(self) -> LogLine { "the batch changed during the run" }
}

// Reads the contents again, and fails if they've changed. Those that weren't read in full have
// nothing to be compared with.
pub fn Batch.confirm_unchanged(self, results_folder: io.Stat) {
  proved require @contents is not :not_yet_read(_)

  :was_read(path, first) = @contents else return
  is_unchanged = match first {
    :whole(_) => digests.read_batch(path, results_folder) == first
    :changed => false
    :unreadable => true
  }

  if not is_unchanged { fail Changed {} }
}

// What verdict.json says of its batch, for a resume to compare. It has a digest if the contents
// were read in full.
pub data Identity { location: Text, id: BatchId? = none, digest: Text? = none }

pub fn Batch.identity(self) -> Identity {
  proved require @contents is not :not_yet_read(_)
  claim result.location == @location
  claim every id: BatchId { (result.id == id) == (@contents == :named(id)) }
  claim every digest: Text {
    (result.digest == digest) == (@contents is :was_read(_, :whole(found)) and found == digest)
  }

  digest: Text? = if @contents is :was_read(_, :whole(found)) { found } else { none }
  Identity { location: @location, id: @id(), digest }
}

pub fn Identity.is_known(self) -> Bool { @id is not none or @digest is not none }

pub table Difference | message: LogLine {
  location           | "the location differs"
  id                 | "the id differs"
  contents           | "the contents differ"
  unreadable         | "the contents differ, in that they can't be read in full"
}

// Returns none only if this is known to be the earlier batch.
pub fn Identity.difference_from(self, earlier: Identity) -> Difference? {
  claim (result is none) == (self == earlier and (@id is not none or @digest is not none))

  if earlier.difference_in_name(@location, @id) is some(found) { return found }
  if not @is_known() { return :unreadable }
  if @digest != earlier.digest { :contents } else { none }
}

// The part of that comparison which needs no reading.
pub fn Identity.difference_in_name(self, location: Str, id: BatchId?) -> Difference? {
  if location != @location { :location } else if id != @id { :id } else { none }
}
