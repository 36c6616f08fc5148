// Finds the elements of one JSON array. An element's key is the value of one of its own members.
part json_rules

import json
import ./json_syntax { Grammar, Kind, Syntax, Token, lead_kind }
import ./rules { Progress, Role, Rules, Step, Stop, stop_in }
import ./scanning { Capture, Damage, Scanned, Scanner, captured }

// How many arrays and objects are around a token.
const outside_array = 0
const in_array = 1
const in_element = 2

pub type JsonScanner {
  key_name: Text?,
  syntax: Syntax = Syntax.new(),
  name: Capture,            // The name of the element's member that is being read, as written.
  is_in_key: Bool = false,  // That member is the key, and its value is being read.
  key_as_written: Capture,
  key_value: Text? = none,  // The latest element's key, in one spelling for each value.
}

// A key that is written in more than `max_key_size` bytes isn't kept, and nor is one that is
// too large for the json library to compare.
pub fn JsonScanner.new(take key_name: Text?, max_key_size: Size) -> JsonScanner {
  JsonScanner {
    key_name,
    name: Capture.new(max_key_size),
    key_as_written: Capture.new(min(max_key_size, json.max_size)),
  }
}

pub JsonScanner is Scanner {
  fn scan(edit self, input: [u8]) -> Scanned fails Damage {
    claim terminates

    spec stop = stop_in<JsonScanner>(input, @element(), 0, 0)
    var from = 0, at = 0
    while at < input.size {
      invariant 0 <= from <= at <= input.size
        and identical(stop_in<JsonScanner>(input, @element(), from, at), stop)
      decreases (input.size - at, if @syntax.grammar().place is :number(_) { 1 } else { 0 })

      spec before = @element()
      depth_before = @syntax.depth()
      token = @syntax.next(input[at..]) catch _ {
        fail Damage {
          problem: if @syntax.is_complete() { :text_after_array } else { :not_json },
          at,
        }
      }

      proof passes_token(input, before, from, at, token, @syntax.grammar())
      level = min(depth_before, @syntax.depth())
      to = at + token.size
      if level == outside_array {
        if token.kind is :close { return Scanned { from: to, to, outcome: :no_more_records } }
        is_opening = token.kind is :open and input[at] == '['
        if token.kind is not :space and not is_opening { fail Damage { problem: :not_array, at } }
        from = to
      } else if level == in_array {
        if token.kind is :space | :comma { from = to }
        if token.kind is :close | :scalar_end {
          @end_element()
          return Scanned { from, to, outcome: :record }
        }
      } else {
        @follow_key(token.kind, input[at..to], is_own_member: level == in_element)
      }

      at = to
    }

    Scanned { from, to: input.size, outcome: :unfinished }
  }

  // A number at the very end isn't a record, since some of its digits may be missing.
  fn end(edit self) -> Bool fails Damage {
    if not @syntax.is_complete() { fail Damage { problem: :unclosed_array } }
    false
  }

  fn key(self) -> [u8]? {
    if @key_value is some(value) { value.bytes } else { none }
  }
}

// If the key's name is repeated, the last one counts, as it does for most readers of JSON.
fn JsonScanner.follow_key(edit self, kind: Kind, text: [u8], is_own_member: Bool) {
  claim identical(@element(), (old @element()).following_key(kind, text, is_own_member))

  wanted = @key_name else return
  match kind {
    :name if is_own_member => @name.add(text)
    :colon if is_own_member => {
      @is_in_key = @name.get() is some(name) and is_spelling_of(name, wanted)
      @name.clear()
      if @is_in_key { @key_as_written.clear() }
    }
    :comma if is_own_member => @is_in_key = false
    :space => {}
    else => if @is_in_key { @key_as_written.add(text) }
  }
}

fn JsonScanner.end_element(edit self) {
  claim identical(@element(), (old @element()).ended())

  @key_value = none
  if @key_as_written.get() is some(written) and not written.is_empty() {
    @key_value = normalized(written) else panic("a key was checked to be JSON")
  }

  @key_as_written.clear()
  @is_in_key = false
}

fn is_spelling_of(quoted: [u8], name: Str) -> Bool {
  if not quoted.has('\\') { return quoted[1..quoted.size - 1] == name.bytes }
  json.unquote(quoted.utf8() else panic("a name was checked to be UTF-8")) == name
}

fn normalized(written: [u8]) -> Text? {
  json.normalize(written) catch _ { none }
}
