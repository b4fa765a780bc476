// What identifies a batch. Producers fix batches in place, so its location isn't enough.
import io
import ./digests { Reading }

// An empty one is most likely a shell variable that wasn't set.
pub type BatchId = Text where not it.is_empty(), "can't be empty"

// `location` is as the checks get it. There's no digest if there's an id, or if the contents
// couldn't be read in full.
pub data Batch { location: Text, id: BatchId? = none, digest: Text? = none }

pub fn Batch.is_identified(self) -> Bool { @id is not none or @digest is not none }

// What a run found at `path` before any check started, leaving out its own folder of results.
pub data Baseline { path: Path, results_folder: io.Stat, reading: Reading }

// Reads what's at `path` and adds its digest, unless the id stands in for it.
pub fn Batch.identified(self, path: Path?, results_folder: io.Stat) -> (Batch, Baseline?) {
  claim if succeeds { result.0.location == @location and result.0.id == @id }
  claim if @id is not none { digests.read_batch never called }
  claim if succeeds { (result.1 is none) == (@id is not none or path is none) }
  claim if succeeds { result.0.digest == digest_in(result.1) }
  claim if succeeds and result.1 is some(baseline) {
    baseline.path == path and any digests.read_batch(read_at, _) returned reading {
      read_at == path and baseline.reading == reading
    }
  }

  if @id is none and path is some(place) {
    reading = digests.read_batch(place, results_folder)
    digest: Text? = if reading is :whole(found) { found } else { none }
    return (Batch { ..self, digest }, Baseline { path: place, results_folder, reading })
  }

  (Batch { ..self, digest: none }, none)
}

pub spec fn digest_in(baseline: Baseline?) -> Text? {
  if baseline?.reading is some(:whole(digest)) { digest } else { none }
}

pub data Changed {}

pub Changed is Shown {
  fn text(self) -> LogLine { "the batch changed during the run" }
}

// Fails if the batch has changed. One that couldn't be read in full has nothing to be compared
// with.
pub fn Baseline.confirm(self) {
  is_unchanged = match @reading {
    :whole(_) => digests.read_batch(@path, @results_folder) == @reading
    :changed => false
    :unreadable => true
  }

  if not is_unchanged { fail Changed {} }
}

pub table Difference | message: LogLine {
  location           | "the location differs"
  id                 | "the id differs"
  contents           | "the contents differ"
  unreadable         | "the contents differ, in that they can't be read in full"
}

// Returns none only if this is known to be the earlier batch.
pub fn Batch.difference_from(self, earlier: Batch) -> Difference? {
  claim (result is none) == (self == earlier and (@id is not none or @digest is not none))

  if @location != earlier.location { return :location }
  if @id != earlier.id { return :id }
  if not @is_identified() { return :unreadable }
  if @digest != earlier.digest { :contents } else { none }
}
