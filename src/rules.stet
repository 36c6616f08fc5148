// What it means for a scanner to be right. A format's rules read one byte at a time, so they know
// nothing of the pieces that the input arrives in. Nothing here is compiled into the program.
import ./scanning { Damage, Outcome, Problem, Scanned }

// What a byte is to the export.
pub spec type Role =
  | padding     // It's between records.
  | text        // It's part of a record.
  | last_text   // It completes a record.
  | after_text  // It shows that a record was complete without it, and is then read again.
  | blank_end   // It shows that the line is blank.
  | closing     // No record can follow it.
  | damage(Problem)

pub spec data Step<State> { state: State, role: Role }

// How much of a record the bytes so far have begun.
pub type Progress =
  | outside
  | maybe_blank  // One byte, which may turn out to start a blank line.
  | inside
  | closed  // There are no more records.

// Whatever the format, nothing is dropped from a record that has begun.
pub spec fn may_follow(before: Progress, role: Role, after: Progress?) -> Bool {
  match role {
    :padding => before is :outside | :closed and after == before
    :text =>
      (before is not :closed and after == :inside) or (before is :outside and after == :maybe_blank)
    :last_text => before is not :closed and after == :outside
    :after_text => before is :inside and after == :outside
    :blank_end => before is :outside | :maybe_blank and after == :outside
    :closing => before is :outside and after == :closed
    :damage(_) => true
  }
}

// Whether a record could have begun with that much text.
pub spec fn suits(progress: Progress?, text_size: Int) -> Bool {
  match progress {
    some(:outside | :closed) => text_size == 0
    some(:maybe_blank) => text_size == 1
    some(:inside) => text_size > 0
    none => false
  }
}

pub trait Rules {
  // All that the rules remember of the bytes so far, along with the options.
  type State

  // Where this scanner has got to.
  spec state(self) -> Self.State

  // Returns none for a state that no input leads to.
  spec progress(state: Self.State) -> Progress?

  spec step(state: Self.State, byte: u8) -> Step<Self.State>
    claim if Self.progress(state) is some(before) {
      may_follow(before, result.role, Self.progress(result.state))
    }

  spec step_at_end(state: Self.State) -> Step<Self.State>
    claim if Self.progress(state) is some(before) {
      result.role is :damage(_)
        or result.role == if before is :inside { :after_text } else { :padding }
    }

  // The key of the record that was just completed.
  spec key_in(state: Self.State) -> [u8]?
}

// Where a scan of one piece has to stop. After damage, `to` is the damaged byte's offset.
pub spec data Stop<State> {
  state: State,
  from: Int,
  to: Int,
  outcome: Outcome = :unfinished,
  problem: Problem? = none,
}

pub spec fn Stop.matches(self, scanned: Scanned, state: State) -> Bool {
  @problem is none
    and identical(@state, state)
    and @from == scanned.from
    and @to == scanned.to
    and @outcome == scanned.outcome
}

pub spec fn Stop.is_at(self, damage: Damage) -> Bool {
  @problem == damage.problem and @to == damage.at
}

// Scans a piece from `at` on, where `piece[from..at]` is text.
pub spec fn stop_in<R: Rules>(piece: [u8], state: R.State, from: Int, at: Int) -> Stop<R.State> {
  decreases piece.size - at

  byte = piece.get(at) else return Stop { state, from, to: at }
  step = R.step(state, byte)
  match step.role {
    :padding => stop_in<R>(piece, step.state, at + 1, at + 1)
    :text => stop_in<R>(piece, step.state, from, at + 1)
    :last_text => Stop { state: step.state, from, to: at + 1, outcome: :record }
    :after_text => Stop { state: step.state, from, to: at, outcome: :record }
    :blank_end => Stop { state: step.state, from, to: at + 1, outcome: :blank }
    :closing => Stop { state: step.state, from: at + 1, to: at + 1, outcome: :no_more_records }
    :damage(problem) => Stop { state: step.state, from, to: at, problem }
  }
}
