// Tells the runner's own shortage from a program that can't be run.
import json { Json }
import system { FsError }

pub table Shortage | what: LogLine {
  descriptors      | "file descriptors (too many files are open)"
  processes        | "processes"
  memory           | "memory"
  unknown          | "memory or processes, it seems, though the system didn't say"
}

pub Shortage is Json

pub Shortage is Shown {
  fn text(self) -> LogLine { "a check can't be started for lack of {@what}" }
}

// `error_number` is Linux's errno, which is needed because `:busy` also covers a program that's
// being written, and `:other` one that's damaged.
pub table behind_failed_start(reason: FsError, error_number: Int?) -> Shortage? {
  :too_many       | _                             => :descriptors
  :busy or :other | some(11)                      => :processes    // EAGAIN
  :busy or :other | some(12)                      => :memory       // ENOMEM
  :busy or :other | some(23) or some(24)          => :descriptors  // ENFILE or EMFILE

  // The process that was to track the check died (EPIPE or ECONNRESET), couldn't be loaded or never
  // answered. That's the runner's own program, and not the team's.
  :busy or :other | some(32) or some(104) or none => :unknown
  _               | _                             => none
}
