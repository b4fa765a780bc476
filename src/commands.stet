// Turns the registry's words into a command, and says why one couldn't be started.
import exec
import system { FsError }
import ./registry { CommandLine }

// No shell reads the words, so each of them stays one argument.
pub fn with_arguments(command: CommandLine, extra_arguments: [Text]) -> exec.Command {
  exec.any_program(command[0], command[1..] + extra_arguments)
}

pub type StartError = not_a_program | refused(FsError)

pub StartError is Shown {
  fn text(self) -> Text {
    match self {
      :not_a_program => "it isn't a program"
      :refused(reason) => "{reason}"
    }
  }
}
