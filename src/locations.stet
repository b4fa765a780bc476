// Where a batch is: the path or URL that each check gets as its last argument.
import cli
import io
import system { FsError }

// An empty one is most likely a shell variable that wasn't set. Given a stream's name, a check
// would read its own stream instead, even if the runner's comes from a file.
pub type Location = cli.Setting
  where not it.text().is_empty(), "can't be empty",
    not names_stream(it.text()),
    "can't be a stream, which isn't a file or a folder that each check can open"

fn names_stream(location: Str) -> Bool {
  location is "-" | "/dev/stdin"
    or location.starts_with("/dev/fd/")
    or location.starts_with("/proc/self/fd/")
    or location.starts_with("/proc/thread-self/fd/")
}

// A location's text counts as data, which may fill just one name of a path. Its Setting is known to
// be the operator's choice, so that may have slashes and `..`, and lead anywhere.
pub fn as_path(given: Location) -> Path { "{given.setting()}" }

pub fn is_url(location: Str) -> Bool { location.contains(":/") }

pub type Unusable = not_found(location: Text, reason: FsError) | special_file(location: Text)

pub Unusable is Shown {
  fn text(self) -> LogLine {
    match self {
      :not_found(location, reason) => "can't find {system.unquoted_line(location)}: {reason}"
      :special_file(location) => "{location} isn't a file or a folder"
    }
  }
}

// A check might pass a batch that's missing. Checks that share a pipe or a device each get a part
// of it, or nothing, and might pass that too. Only they can judge a URL, so this returns none for
// one that names nothing here.
pub fn find_on_this_machine(location: Str, path: Path) -> Path? {
  found = stat_existing(path) catch e {
    if is_url(location) { return none }
    fail Unusable.not_found(location, e.reason)
  }

  if found.kind is not :file | :folder { fail Unusable.special_file(location) }
  path
}

fn stat_existing(path: Path) -> io.Stat { io.stat(path) else fail io.error(path, :missing) }

// Whether it has a `=` with no `/` before it.
pub spec fn looks_like_assignment(word: Str) -> Bool {
  any at in 0..word.size {
    word[at] == '=' and every before in 0..at { word[before] != '/' }
  }
}

// No URL begins with a dash, so a location that does is a file in the working folder.
pub fn as_operand(location: Str) -> Text {
  claim not result.starts_with("-")

  // A URL is left alone. A path still names the same file, and can't be taken for `NAME=VALUE`.
  claim if location.contains(":/") and not location.starts_with("-") { result == location }
  claim result == location or (result == "./{location}" and not location.starts_with("/"))
  claim location.contains(":/") or not looks_like_assignment(result)

  is_assignment = not is_url(location) and location.cut('/').0.has('=')
  if location.starts_with("-") or is_assignment { "./{location}" } else { location }
}
