// What the scanners of both formats have in common. A scanner is given the export in pieces of any
// size, and says where each record begins and ends. It keeps only a record's key, so a record can
// be far larger than memory.
import ./rules { Rules, Step, stop_in }

// A scanner does just what its rules do, however many bytes it takes at once.
pub trait Scanner: Rules {
  // Reads `input` as far as the end of the next record, or else all of it.
  scan(edit self, input: [u8]) -> Scanned fails Damage
    claim if succeeds {
      stop_in<Self>(input, (old self).state(), 0, 0).matches(result, @state())
    }
    claim if fails damage { stop_in<Self>(input, (old self).state(), 0, 0).is_at(damage) }

  // Ends the input, and returns true if that completes a record.
  end(edit self) -> Bool fails Damage
    claim if succeeds {
      identical(Self.step_at_end((old self).state()), Step {
        state: @state(),
        role: if result { :after_text } else { :padding },
      })
    }
    claim if fails damage {
      Self.step_at_end((old self).state()).role == :damage(damage.problem)
    }

  // Returns the key of the record that was just completed, if it has one.
  key(self) -> [u8]?
    claim result == Self.key_in(@state())
}

// The scanner read `input[..to]`, of which `input[from..to]` belongs to a record.
pub data Scanned { from: Size, to: Size, outcome: Outcome } where from <= to

pub type Outcome =
  | unfinished       // The record, if one has begun, goes on in the next piece.
  | record           // The record is complete.
  | blank            // What looked like a record is a blank line.
  | no_more_records  // The export has closed, though the input may not have.

// `at` is an offset in the piece that was being scanned.
pub data Damage { problem: Problem, at: Size = 0 }

pub table Problem       | message: Str {
  utf16                 | "the input is UTF-16, so convert it to UTF-8 first"
  nul_in_header         | "the header has a NUL, so the input may be UTF-16 or compressed"
  no_header             | "the input is empty, with no header"
  unclosed_quote        | "the input ends inside a quoted cell"
  text_after_quote      | "a closing quote isn't followed by a separator or a line ending"
  bare_return_in_header | "the header has a carriage return with no line feed after it"
  not_array             | "the input isn't a JSON array"
  not_json              | "this isn't valid JSON"
  unclosed_array        | "the input ends before a whole JSON array"
  text_after_array      | "more text follows the JSON array"
}

// Collects bytes that arrive in pieces, and gives up on them once there are more than `max_size`.
pub type Capture { pub readonly max_size: Size, bytes: List<u8> = [], is_too_long: Bool = false }

pub fn Capture.new(max_size: Size) -> Capture { Capture { max_size } }

pub spec fn Capture.contents(self) -> List<u8>? {
  if @is_too_long { none } else { @bytes }
}

// What a Capture holds after it's given a piece.
pub spec fn captured(so_far: List<u8>?, piece: [u8], max_size: Int) -> List<u8>? {
  if so_far is some(bytes) and bytes.size + piece.size <= max_size { bytes + piece } else { none }
}

pub fn Capture.add(edit self, piece: [u8]) {
  claim identical(@contents(), captured(old @contents(), piece, @max_size))
    and @max_size == old @max_size

  if @bytes.size + piece.size > @max_size { @is_too_long = true }
  if not @is_too_long { @bytes.extend(piece) }
}

pub fn Capture.get(self) -> [u8]? {
  if @is_too_long { none } else { @bytes[..] }
}

pub fn Capture.clear(edit self) {
  @bytes.clear()
  @is_too_long = false
}
