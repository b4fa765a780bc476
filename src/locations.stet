// Where a batch is: the path or URL that each check gets as its last argument.
import cli
import io

// An empty one is most likely a shell variable that wasn't set. Given a stream's name, a check
// would read its own stream instead, even if the runner's comes from a file.
pub type Location = cli.Setting
  where not it.text().is_empty(), "can't be empty",
    not names_stream(it.text()),
    "can't be a stream, which isn't a file or a folder that each check can open"

fn names_stream(location: Str) -> Bool {
  location is "-" | "/dev/stdin"
    or location.starts_with("/dev/fd/")
    or location.starts_with("/proc/self/fd/")
    or location.starts_with("/proc/thread-self/fd/")
}

// Checks that share a pipe or a device each get a part of it, or nothing, and might pass that. Only
// they can judge a location that can't be looked up, such as a URL.
pub fn is_special_file(path: Path) -> Bool {
  found = io.stat(path) catch _ { return false }
  found is some(stat) and stat.kind is not :file | :folder
}

// No URL begins with a dash, so a location that does is a file in the working folder.
pub fn as_operand(location: Str) -> Text {
  claim not result.starts_with("-")

  if location.starts_with("-") { "./{location}" } else { location }
}
