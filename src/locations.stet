// Where a batch is: the path or URL that each check gets as its last argument.

// An empty one is most likely a shell variable that wasn't set. Given a stream's name, a check
// would read its own stream instead, and might pass that for being empty.
pub type Location = Text
  where not it.is_empty(), "can't be empty",
    not names_stream(it), "can't be a stream, since each check opens the batch itself"

fn names_stream(location: Str) -> Bool {
  location is "-" | "/dev/stdin"
    or location.starts_with("/dev/fd/")
    or location.starts_with("/proc/self/fd/")
}

// No URL begins with a dash, so a location that does is a file in the working folder.
pub fn as_operand(location: Location) -> Text {
  claim not result.starts_with("-")

  if location.starts_with("-") { "./{location}" } else { location }
}
