// Runs a real bash, for the scripts in test/.
import exec
import io

pub data Mismatch { report: Text }

pub Mismatch is Shown {
  fn text(self) -> Text { @report }
}

pub fn check(what: Str, found: Str, expected: Str) {
  if found != expected {
    Console.print("{what}\n   found: {found}\nexpected: {expected}")
    fail Mismatch { report: "bash didn't do what was expected" }
  }
}

// Runs the code in the folder, and returns what it printed. It must print no errors.
pub fn run_bash(folder: Path, code: Str) -> Text {
  io.save("{folder}/run.bash", code, durable: false)
  command = exec.any_command(["bash", "-c", `cd "$1" && source ./run.bash`, "bash", "{folder}"])
  result = exec.run(command, timeout: 120s)
  check("bash's errors", result.error.utf8_lossy(), "")
  check("bash's exit code", "{result.code()}", "0")
  result.unchecked_output.utf8_lossy()
}
