// Checks JSON that arrives in pieces, by the grammar of RFC 8259, and names its tokens. The json
// library needs a whole document in memory, which even one element of an export may not fit in.
part json_grammar

pub data Token { kind: Kind, size: Size }

pub type Kind =
  | space
  | comma
  | colon
  | open
  | close
  | name        // a piece of a member's name
  | scalar      // a piece of a string, a number, true, false or null
  | scalar_end  // its last piece, which may be empty for a number

pub type NotJson {}

pub type Container = array | object

// What has to come next, between tokens.
pub type Expected = value | value_or_close | name | name_or_close | colon | comma_or_close | nothing

pub type Place =
  | between(Expected)
  | string
  | escape
  | hex_digits(left: u8)
  | continuation(left: u8, low: u8, high: u8)  // in a character of several bytes
  | number(NumberPart)
  | word(Word, matched: Size)

// The part of a number that was read last.
pub table NumberPart | can_end: Bool {
  start              | false
  minus              | false
  zero               | true
  whole              | true
  point              | false
  fraction           | true
  e                  | false
  exponent_sign      | false
  exponent           | true
}

table next_part(part: NumberPart, byte: u8) -> NumberPart? {
  :start                            | '-'        => :minus
  :start or :minus                  | '0'        => :zero
  :start or :minus or :whole        | '0'..='9'  => :whole
  :zero or :whole                   | '.'        => :point
  :point or :fraction               | '0'..='9'  => :fraction
  :zero or :whole or :fraction      | 'e' or 'E' => :e
  :e                                | '+' or '-' => :exponent_sign
  :e or :exponent_sign or :exponent | '0'..='9'  => :exponent
  _                                 | _          => none
}

pub table Word | text: Str {
  yes          | "true"
  no           | "false"
  null         | "null"
}

// The narrower ranges rule out overlong forms, surrogates and anything past U+10FFFF.
table after_lead_byte(byte: u8) -> Place? {
  0xc2..=0xdf => :continuation(1, 0x80, 0xbf)
  0xe0        => :continuation(2, 0xa0, 0xbf)
  0xed        => :continuation(2, 0x80, 0x9f)
  0xe1..=0xef => :continuation(2, 0x80, 0xbf)
  0xf0        => :continuation(3, 0x90, 0xbf)
  0xf1..=0xf3 => :continuation(3, 0x80, 0xbf)
  0xf4        => :continuation(3, 0x80, 0x8f)
  else        => none
}

const whitespace = ascii_set(" \t\r\n")
const after_number = ascii_set(" \t\r\n,]}")
const unescaped = ascii_set_where(c => c >= ' ' and c != '"' and c != '\\')
const short_escapes = ascii_set("\"\\/bfnrt")

pub type Syntax {
  place: Place = :between(:value),
  containers: List<Container> = [],
  is_in_name: Bool = false,
}

pub fn Syntax.new() -> Syntax { Syntax {} }

// Returns how many arrays and objects are open.
pub fn Syntax.depth(self) -> Size { @containers.size }

// Returns true once a whole value has been read.
pub fn Syntax.is_complete(self) -> Bool { @place is :between(:nothing) }

// Reads a token, or a piece of one, from the start of `input`.
pub fn Syntax.next(edit self, input: [u8]) -> Token {
  require not input.is_empty()
  claim if succeeds { (old @grammar()).reads(input, result, @grammar()) }
  claim if fails {
    (old @grammar()).move(input[0]) is none
      and (@place is :between(:nothing)) == (old @place is :between(:nothing))
  }

  byte = input[0]
  match @place {
    :between(_) if whitespace.has(byte) => {
      size = input.skip(0, whitespace)
      proof passes_space(@grammar(), input[..size - 1])
      Token { kind: :space, size }
    }
    :between(expected) => @start_token(expected, input)
    :string => @read_string(input, 0, is_name: @is_in_name)
    :escape if byte == 'u' => @string_piece(:hex_digits(4), 1)
    :escape if short_escapes.has(byte) => @string_piece(:string, 1)
    :hex_digits(left) if byte.to_digit(16) is not none => {
      @string_piece(if left == 1 { :string } else { :hex_digits(left - 1) }, 1)
    }
    :continuation(left, low, high) if low <= byte <= high => {
      @string_piece(if left == 1 { :string } else { :continuation(left - 1, 0x80, 0xbf) }, 1)
    }
    :escape | :hex_digits(_) | :continuation(_, _, _) => fail NotJson {}
    :number(part) => @read_number(part, input)
    :word(word, matched) => @read_word(word, matched, byte)
  }
}

fn Syntax.start_token(edit self, expected: Expected, input: [u8]) -> Token {
  proved require @place == :between(expected) and input.size > 0 and not whitespace.has(input[0])

  match (expected, input[0]) {
    (:value_or_close | :comma_or_close, ']') => @close(:array)
    (:name_or_close | :comma_or_close, '}') => @close(:object)
    (:value | :value_or_close, _) => @start_value(input)
    (:name | :name_or_close, '"') => @read_string(input, 1, is_name: true)
    (:colon, ':') => @punctuation(:colon, :value)
    (:comma_or_close, ',') => {
      @punctuation(:comma, if @containers.last() == :object { :name } else { :value })
    }
    else => fail NotJson {}
  }
}

fn Syntax.start_value(edit self, input: [u8]) -> Token {
  proved require @place is :between(:value | :value_or_close)
  proved require input.size > 0 and not whitespace.has(input[0])
  proved require input[0] != ']' or @place is :between(:value)

  match input[0] {
    '[' => @open(:array, :value_or_close)
    '{' => @open(:object, :name_or_close)
    '"' => @read_string(input, 1, is_name: false)
    't' => @read_word(:yes, 0, 't')
    'f' => @read_word(:no, 0, 'f')
    'n' => @read_word(:null, 0, 'n')
    else => @read_number(:start, input)
  }
}

fn Syntax.punctuation(edit self, kind: Kind, expected: Expected) -> Token {
  @place = :between(expected)
  Token { kind, size: 1 }
}

fn Syntax.open(edit self, container: Container, expected: Expected) -> Token {
  @containers.push(container)
  @punctuation(:open, expected)
}

fn Syntax.close(edit self, container: Container) -> Token {
  if @containers.pop() != container { fail NotJson {} }
  @end_value(:close, 1)
}

fn Syntax.end_value(edit self, kind: Kind, size: Size) -> Token {
  @place = :between(if @containers.is_empty() { :nothing } else { :comma_or_close })
  Token { kind, size }
}

// A byte that isn't allowed is left for the next call, so that a failure is always at `input[0]`.
fn Syntax.read_string(edit self, input: [u8], from: Size, is_name: Bool) -> Token {
  spec inside = Grammar { ..old @grammar(), is_in_name: is_name }.string_byte(:string)
  proved require input.size > 0 and from <= 1
  proved require if from == 0 {
    @place is :string and is_name == @is_in_name
  } else {
    identical(@grammar().move(input[0]), some(inside))
  }

  claim if succeeds { (old @grammar()).reads(input, result, @grammar()) }
  claim if fails {
    (old @grammar()).move(input[0]) is none and @place == old @place
  }

  @is_in_name = is_name
  at = input.skip(from, unescaped)
  proof if at > 0 { passes_string(old @grammar(), input[..at], inside) }
  proof if at > 1 { passes_string(old @grammar(), input[..at - 1], inside) }
  byte = input.get(at) else return @string_piece(:string, at)
  if byte == '"' and @is_in_name { return @string_piece(:between(:colon), at + 1) }
  if byte == '"' { return @end_value(:scalar_end, at + 1) }
  if byte == '\\' { return @string_piece(:escape, at + 1) }
  if after_lead_byte(byte) is some(place) { return @string_piece(place, at + 1) }
  if at == 0 { fail NotJson {} }
  @string_piece(:string, at)
}

fn Syntax.string_piece(edit self, next: Place, size: Size) -> Token {
  @place = next
  Token { kind: if @is_in_name { :name } else { :scalar }, size }
}

fn Syntax.read_number(edit self, from: NumberPart, input: [u8]) -> Token {
  spec start = old @grammar()
  proved require input.size > 0 and identical(start.move(input[0]), start.in_number(from, input[0]))
  claim if succeeds { start.reads(input, result, @grammar()) }
  claim if fails { start.move(input[0]) is none and @place == old @place }

  var part = from, size = 0
  while size < input.size and next_part(part, input[size]) is some(next) {
    invariant 0 <= size <= input.size
    invariant if size == 0 {
      part == from
    } else {
      identical(
        start.across(input[..size], :scalar),
        some(Grammar { ..start, place: :number(part) }),
      )
    }

    part = next
    size += 1
  }

  if part.can_end and size < input.size and after_number.has(input[size]) {
    return @end_value(:scalar_end, size)
  }

  if size == 0 { fail NotJson {} }
  @place = :number(part)
  Token { kind: :scalar, size }
}

fn Syntax.read_word(edit self, word: Word, matched: Size, byte: u8) -> Token {
  if byte != word.text[matched] { fail NotJson {} }
  if matched + 1 == word.text.size { return @end_value(:scalar_end, 1) }
  @place = :word(word, matched + 1)
  Token { kind: :scalar, size: 1 }
}
