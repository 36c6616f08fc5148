// What it means for a scanner to be right. A format's rules read one byte at a time, so they know
// nothing of the pieces that the input arrives in. Nothing here is compiled into the program.
import ./scanning { Damage, Outcome, Problem, Scanned }

// What a byte is to the export.
pub spec type Role =
  | padding     // It's between records.
  | text        // It's part of a record.
  | last_text   // It completes a record.
  | after_text  // It shows that a record was complete without it, and is then read again.
  | blank_end   // It shows that the line is blank.
  | closing     // No record can follow it.
  | damage(Problem)

pub spec data Step<State> { state: State, role: Role }

// How much of a record the bytes so far have begun.
pub type Progress =
  | outside
  | maybe_blank  // One byte, which may turn out to start a blank line.
  | inside
  | closed  // There are no more records.

// Whatever the format, nothing is dropped from a record that has begun.
pub spec fn may_follow(before: Progress, role: Role, after: Progress?) -> Bool {
  match role {
    :padding => before is :outside | :closed and after == before
    :text =>
      (before is not :closed and after == :inside) or (before is :outside and after == :maybe_blank)
    :last_text => before is not :closed and after == :outside
    :after_text => before is :inside and after == :outside
    :blank_end => before is :outside | :maybe_blank and after == :outside
    :closing => before is :outside and after == :closed
    :damage(_) => true
  }
}

// Whether a record could have begun with that much text.
pub spec fn suits(progress: Progress?, text_size: Int) -> Bool {
  match progress {
    some(:outside | :closed) => text_size == 0
    some(:maybe_blank) => text_size == 1
    some(:inside) => text_size > 0
    none => false
  }
}

pub trait Rules {
  // All that the rules remember of the bytes so far, along with the options.
  type State

  // Where this scanner has got to.
  spec state(self) -> Self.State

  // Returns none for a state that no input leads to.
  spec progress(state: Self.State) -> Progress?

  spec step(state: Self.State, byte: u8) -> Step<Self.State>
    claim if Self.progress(state) is some(before) {
      may_follow(before, result.role, Self.progress(result.state))
    }

  spec step_at_end(state: Self.State) -> Step<Self.State>
    claim if Self.progress(state) is some(before) {
      result.role is :damage(_)
        or result.role == if before is :inside { :after_text } else { :padding }
    }

  // The key of the record that was just completed.
  spec key_in(state: Self.State) -> [u8]?
}

// Where a scan of one piece has to stop. After damage, `to` is the damaged byte's offset.
pub spec data Stop<State> {
  state: State,
  from: Int,
  to: Int,
  outcome: Outcome = :unfinished,
  problem: Problem? = none,
}

pub spec fn Stop.matches(self, scanned: Scanned, state: State) -> Bool {
  @problem is none
    and identical(@state, state)
    and @from == scanned.from
    and @to == scanned.to
    and @outcome == scanned.outcome
}

pub spec fn Stop.is_at(self, damage: Damage) -> Bool {
  @problem == damage.problem and @to == damage.at
}

// Scans a piece from `at` on, where `piece[from..at]` is text.
pub spec fn stop_in<R: Rules>(piece: [u8], state: R.State, from: Int, at: Int) -> Stop<R.State> {
  decreases piece.size - at

  byte = piece.get(at) else return Stop { state, from, to: at }
  step = R.step(state, byte)
  match step.role {
    :padding => stop_in<R>(piece, step.state, at + 1, at + 1)
    :text => stop_in<R>(piece, step.state, from, at + 1)
    :last_text => Stop { state: step.state, from, to: at + 1, outcome: :record }
    :after_text => Stop { state: step.state, from, to: at, outcome: :record }
    :blank_end => Stop { state: step.state, from, to: at + 1, outcome: :blank }
    :closing => Stop { state: step.state, from: at + 1, to: at + 1, outcome: :no_more_records }
    :damage(problem) => Stop { state: step.state, from, to: at, problem }
  }
}

pub spec data Record { text: List<u8>, key: List<u8>? }

// An export's whole records, as far as the damage if it has any.
pub spec data Found { records: List<Record> = [], problem: Problem? = none }

pub spec fn Found.after(self, record: Record) -> Found {
  Found { ..self, records: [record] + @records }
}

// Reads a whole export from `at` on, where `text` is the record that has begun.
pub spec fn find<R: Rules>(input: [u8], at: Int, state: R.State, text: [u8]) -> Found {
  decreases (input.size - at, text.size)

  byte = input.get(at) else return find_at_end<R>(state, text)
  step = R.step(state, byte)
  key = R.key_in(step.state)
  match step.role {
    :text => find<R>(input, at + 1, step.state, text + [byte])
    :last_text => find<R>(input, at + 1, step.state, []).after(Record { text: text + [byte], key })
    :after_text if not text.is_empty() =>
      find<R>(input, at, step.state, []).after(Record { text, key })
    :damage(problem) => Found { problem }
    else => find<R>(input, at + 1, step.state, [])
  }
}

pub spec fn find_at_end<R: Rules>(state: R.State, text: [u8]) -> Found {
  step = R.step_at_end(state)
  match step.role {
    :after_text => Found { records: [Record { text, key: R.key_in(step.state) }] }
    :damage(problem) => Found { problem }
    else => Found {}
  }
}

// A scan leaves a record unfinished with all of its text, or else is between records.
pub proof fn scan_keeps_text<R: Rules>(
  piece: [u8],
  state: R.State,
  earlier: Int,
  from: Int,
  at: Int,
) {
  spec stop = stop_in<R>(piece, state, from, at)
  spec size = earlier + stop.to - stop.from
  spec after = R.progress(stop.state)

  require 0 <= from <= at <= piece.size, earlier >= 0
  require suits(R.progress(state), earlier + at - from)
  decreases piece.size - at

  claim 0 <= stop.from <= stop.to <= piece.size
  claim if stop.problem is none {
    match stop.outcome {
      :unfinished => suits(after, size)
      :record => after == :outside and size > 0
      :blank => after == :outside and R.progress(state) != :inside
      :no_more_records => after == :closed and size == 0 and R.progress(state) != :inside
    }
  }

  claim if stop.problem is none and R.progress(state) == :closed {
    stop.outcome is :unfinished and after == :closed
  }

  claim if stop.problem is none and R.progress(state) == :inside and stop.outcome is :unfinished {
    after == :inside
  }

  if at < piece.size {
    step = R.step(state, piece[at])
    if step.role is :padding {
      scan_keeps_text<R>(piece, step.state, earlier, at + 1, at + 1)
    }

    if step.role is :text { scan_keeps_text<R>(piece, step.state, earlier, from, at + 1) }
  }
}

// What is left to find after a scan that stopped with that much of a record, counting that record.
pub spec fn find_after<R: Rules>(
  input: [u8],
  offset: Int,
  stop: Stop<R.State>,
  text: [u8],
) -> Found {
  if stop.problem is not none { return Found { problem: stop.problem } }
  rest = find<R>(
    input,
    offset + stop.to,
    stop.state,
    if stop.outcome is :unfinished { text } else { [] },
  )
  if stop.outcome is :record {
    rest.after(Record { text, key: R.key_in(stop.state) })
  } else {
    rest
  }
}

// Wherever a piece of the input ends, scanning it leaves the same records to be found.
pub proof fn cut_is_ignored<R: Rules>(
  input: [u8],
  offset: Int,
  piece: [u8],
  state: R.State,
  earlier: [u8],
  from: Int,
  at: Int,
) {
  spec stop = stop_in<R>(piece, state, from, at)

  require 0 <= offset
    and offset + piece.size <= input.size
    and input[offset..offset + piece.size] == piece
  require 0 <= from <= at <= piece.size, suits(R.progress(state), earlier.size + at - from)
  decreases piece.size - at

  claim 0 <= stop.from <= stop.to <= piece.size
    and find<R>(input, offset + at, state, earlier + piece[from..at])
      == find_after<R>(input, offset, stop, earlier + piece[stop.from..stop.to])

  if at < piece.size {
    step = R.step(state, piece[at])
    prove input[offset + at] == piece[at]
    prove earlier + piece[from..at] + [piece[at]] == earlier + piece[from..at + 1]
    if step.role is :padding {
      cut_is_ignored<R>(input, offset, piece, step.state, earlier, at + 1, at + 1)
    }

    if step.role is :text {
      cut_is_ignored<R>(input, offset, piece, step.state, earlier, from, at + 1)
    }
  }
}

pub proof fn none_follow_close<R: Rules>(input: [u8], at: Int, state: R.State) {
  require R.progress(state) == :closed
  decreases input.size - at
  claim find<R>(input, at, state, []).records == []

  if input.get(at) is some(byte) and R.step(state, byte).role is :padding {
    none_follow_close<R>(input, at + 1, R.step(state, byte).state)
  }
}
