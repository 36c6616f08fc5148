// Finds the elements of one JSON array. An element's key is the value of one of its own members.
import json
import ./json_syntax { Kind, Syntax }
import ./scanning { Capture, Damage, Scanned, Scanner }

// How many arrays and objects are around a token.
const outside_array = 0
const in_array = 1
const in_element = 2

pub type JsonScanner {
  key_name: Text?,
  syntax: Syntax = Syntax.new(),
  name: Capture,            // The name of the element's member that is being read, as written.
  is_in_key: Bool = false,  // That member is the key, and its value is being read.
  key_as_written: Capture,
  key_value: Text? = none,  // The latest element's key, in one spelling for each value.
}

// A key that is written in more than `max_key_size` bytes isn't kept, and nor is one that is
// too large for the json library to compare.
pub fn JsonScanner.new(take key_name: Text?, max_key_size: Size) -> JsonScanner {
  JsonScanner {
    key_name,
    name: Capture.new(max_key_size),
    key_as_written: Capture.new(min(max_key_size, json.max_size)),
  }
}

pub JsonScanner is Scanner {
  fn scan(edit self, input: [u8]) -> Scanned fails Damage {
    var from = 0, at = 0
    while at < input.size {
      depth_before = @syntax.depth()
      token = @syntax.next(input[at..]) catch _ {
        fail Damage {
          problem: if @syntax.is_complete() { :text_after_array } else { :not_json },
          at,
        }
      }

      level = min(depth_before, @syntax.depth())
      to = at + token.size
      if level == outside_array {
        if token.kind is :close { return Scanned { from: to, to, outcome: :no_more_records } }
        if token.kind is not :space and input[at] != '[' { fail Damage { problem: :not_array, at } }
        from = to
      } else if level == in_array {
        if token.kind is :space | :comma { from = to }
        if token.kind is :close | :scalar_end {
          @end_element()
          return Scanned { from, to, outcome: :record }
        }
      } else if @key_name is not none {
        @follow_key(token.kind, input[at..to], is_own_member: level == in_element)
      }

      at = to
    }

    Scanned { from, to: input.size, outcome: :unfinished }
  }

  // A number at the very end isn't a record, since some of its digits may be missing.
  fn end(edit self) -> Bool fails Damage {
    if not @syntax.is_complete() { fail Damage { problem: :unclosed_array } }
    false
  }

  fn key(self) -> [u8]? {
    if @key_value is some(value) { value.bytes } else { none }
  }
}

// If the key's name is repeated, the last one counts, as it does for most readers of JSON.
fn JsonScanner.follow_key(edit self, kind: Kind, text: [u8], is_own_member: Bool) {
  match kind {
    :name if is_own_member => @name.add(text)
    :colon if is_own_member => {
      @is_in_key = @name.get() is some(name) and @is_key_name(name)
      @name.clear()
      if @is_in_key { @key_as_written.clear() }
    }
    :comma if is_own_member => @is_in_key = false
    :space => {}
    else => if @is_in_key { @key_as_written.add(text) }
  }
}

fn JsonScanner.is_key_name(self, quoted: [u8]) -> Bool {
  wanted = @key_name else return false
  if not quoted.has('\\') { return quoted[1..quoted.size - 1] == wanted.bytes }
  json.unquote(quoted.utf8() else panic("a name was checked to be UTF-8")) == wanted
}

fn JsonScanner.end_element(edit self) {
  @key_value = none
  if @key_as_written.get() is some(written) and not written.is_empty() {
    @key_value = json.normalize(written) catch _ { panic("a key was checked to be JSON") }
  }

  @key_as_written.clear()
  @is_in_key = false
}
