// What the user is told, on standard error.

const prefix: LogLine = "safesplit:"

pub fn say(message: LogLine) {
  claim Log.line called

  Log.line("{prefix} {message}")
}

// For a message that begins with a path, which would be put in quotes at the start of a LogLine.
pub fn say_of(path: Path, rest: LogLine) { Log.line("{prefix} {path} {rest}") }
