// Why an export can't be read to its end.
import io
import system
import ./scanning { Problem }

pub type InputError =
  | unreadable(io.Error)
  | changed(file_name: Text)
  | damaged(problem: Problem, offset: Int)
  | interrupted

pub InputError is Shown {
  fn text(self) -> LogLine {
    match self {
      :unreadable(e) => "can't read {e}"
      :changed(file_name) => "{file_name} changed before its end was read"
      :interrupted => "interrupted by a signal"
      :damaged(problem, offset) => "at byte {offset}: {system.unquoted_line(problem.message)}"
    }
  }
}
