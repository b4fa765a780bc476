// What identifies a batch. Producers fix batches in place, so its location isn't enough.
import ./digests

// An empty one is most likely a shell variable that wasn't set.
pub type BatchId = Text where not it.is_empty(), "can't be empty"

// `location` is as the checks get it. There's no digest if there's an id, or if the contents
// couldn't be read in full.
pub data Batch { location: Text, id: BatchId? = none, digest: Text? = none }

pub fn Batch.is_identified(self) -> Bool { @id is not none or @digest is not none }

// Adds the digest of what's at `path`, unless the id stands in for it.
pub fn Batch.identified(self, path: Path) -> Batch {
  claim if succeeds { result.location == @location and result.id == @id }
  claim if @id is not none { digests.digest_of never called }
  claim if succeeds and @id is none {
    any digests.digest_of(_) returned digest { result.digest == digest }
  }

  Batch { ..self, digest: if @id is none { digests.digest_of(path) } else { none } }
}

pub table Difference | message: LogLine {
  location           | "the location differs"
  id                 | "the id differs"
  contents           | "the contents differ"
  unreadable         | "the contents differ, in that they can't be read in full"
}

// Returns none only if this is known to be the earlier batch.
pub fn Batch.difference_from(self, earlier: Batch) -> Difference? {
  claim (result is none) == (self == earlier and (@id is not none or @digest is not none))

  if @location != earlier.location { return :location }
  if @id != earlier.id { return :id }
  if not @is_identified() { return :unreadable }
  if @digest != earlier.digest { :contents } else { none }
}
