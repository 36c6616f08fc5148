// The grammar, a byte at a time. `Syntax.next` is proved to follow it.
part of json_syntax

pub spec data Grammar { place: Place, containers: List<Container>, is_in_name: Bool }

// A token's piece of one byte, or the empty one that ends a number.
pub spec data Move { to: Grammar, kind: Kind, size: Int = 1 }

pub spec fn Syntax.grammar(self) -> Grammar {
  Grammar { place: @place, containers: @containers, is_in_name: @is_in_name }
}

// Returns none if the byte can't come next.
pub spec fn Grammar.move(self, byte: u8) -> Move? {
  match @place {
    :between(_) if whitespace.has(byte) => Move { to: self, kind: :space }
    :between(expected) => @start_token(expected, byte)
    :string => @in_string(byte)
    :escape if byte == 'u' => @string_byte(:hex_digits(4))
    :escape if short_escapes.has(byte) => @string_byte(:string)
    :hex_digits(left) if left > 0 and byte.to_digit(16) is not none => {
      @string_byte(if left == 1 { :string } else { :hex_digits(left - 1) })
    }
    :continuation(left, low, high) if left > 0 and low <= byte <= high => {
      @string_byte(if left == 1 { :string } else { :continuation(left - 1, 0x80, 0xbf) })
    }
    :number(part) => @in_number(part, byte)
    :word(word, matched) => @in_word(word, matched, byte)
    else => none
  }
}

spec fn Grammar.start_token(self, expected: Expected, byte: u8) -> Move? {
  match (expected, byte) {
    (:value_or_close | :comma_or_close, ']') => @close(:array)
    (:name_or_close | :comma_or_close, '}') => @close(:object)
    (:value | :value_or_close, '[') => @open(:array, :value_or_close)
    (:value | :value_or_close, '{') => @open(:object, :name_or_close)
    (:value | :value_or_close, '"') => Grammar { ..self, is_in_name: false }.string_byte(:string)
    (:value | :value_or_close, 't') => @in_word(:yes, 0, byte)
    (:value | :value_or_close, 'f') => @in_word(:no, 0, byte)
    (:value | :value_or_close, 'n') => @in_word(:null, 0, byte)
    (:value | :value_or_close, _) => @in_number(:start, byte)
    (:name | :name_or_close, '"') => Grammar { ..self, is_in_name: true }.string_byte(:string)
    (:colon, ':') => @go(:between(:value), :colon)
    (:comma_or_close, ',') if @containers.last() == :object => @go(:between(:name), :comma)
    (:comma_or_close, ',') => @go(:between(:value), :comma)
    else => none
  }
}

spec fn Grammar.go(self, place: Place, kind: Kind) -> Move {
  Move { to: Grammar { ..self, place }, kind }
}

spec fn Grammar.open(self, container: Container, expected: Expected) -> Move {
  Grammar { ..self, containers: @containers + [container] }.go(:between(expected), :open)
}

spec fn Grammar.close(self, container: Container) -> Move? {
  if @containers.last() != container { return none }
  Grammar { ..self, containers: @containers[..@containers.size - 1] }.end_value(:close)
}

spec fn Grammar.end_value(self, kind: Kind) -> Move {
  @go(:between(if @containers.is_empty() { :nothing } else { :comma_or_close }), kind)
}

spec fn Grammar.string_byte(self, place: Place) -> Move {
  @go(place, if @is_in_name { :name } else { :scalar })
}

spec fn Grammar.in_string(self, byte: u8) -> Move? {
  if unescaped.has(byte) { return @string_byte(:string) }
  if byte == '"' and @is_in_name { return @string_byte(:between(:colon)) }
  if byte == '"' { return @end_value(:scalar_end) }
  if byte == '\\' { return @string_byte(:escape) }
  @string_byte(try after_lead_byte(byte))
}

spec fn Grammar.in_number(self, part: NumberPart, byte: u8) -> Move? {
  if next_part(part, byte) is some(next) { return @go(:number(next), :scalar) }
  if part.can_end and after_number.has(byte) {
    Move { ..@end_value(:scalar_end), size: 0 }
  } else {
    none
  }
}

spec fn Grammar.in_word(self, word: Word, matched: Int, byte: u8) -> Move? {
  if not (0 <= matched < word.text.size) or byte != word.text[matched] { return none }
  if matched + 1 == word.text.size { return @end_value(:scalar_end) }
  @go(:word(word, matched + 1), :scalar)
}

// The kind of a longer token's bytes, apart from its last piece.
pub spec fn lead_kind(kind: Kind) -> Kind? {
  match kind {
    :space | :name | :scalar => kind
    :scalar_end => :scalar
    else => none
  }
}

// Where the bytes lead, if each is a piece of that kind.
pub spec fn Grammar.across(self, bytes: [u8], kind: Kind?) -> Grammar? {
  last = bytes.last() else return self
  before = try @across(bytes[..bytes.size - 1], kind)
  move = try before.move(last)
  if move.kind == kind and move.size == 1 { move.to } else { none }
}

// Whether the token is `input[..lead]` and then one more piece, which leads to `after`.
pub spec fn Grammar.reads_with(self, input: [u8], lead: Int, token: Token, after: Grammar) -> Bool {
  0 <= lead < input.size
    and @across(input[..lead], lead_kind(token.kind)) is some(before)
    and before.move(input[lead]) is some(last)
    and last.kind == token.kind
    and lead + last.size == token.size
    and identical(last.to, after)
}

// Whether reading the start of the input a byte at a time adds up to that token.
pub spec fn Grammar.reads(self, input: [u8], token: Token, after: Grammar) -> Bool {
  @reads_with(input, token.size - 1, token, after) or @reads_with(input, token.size, token, after)
}

proof fn passes_space(grammar: Grammar, bytes: [u8]) {
  require grammar.place is :between(_), every byte in bytes { whitespace.has(byte) }
  claim identical(grammar.across(bytes, :space), some(grammar))

  if bytes.size > 0 { passes_space(grammar, bytes[..bytes.size - 1]) }
}

// `bytes` are the start of a string, or its middle.
proof fn passes_string(grammar: Grammar, bytes: [u8], first: Move) {
  require bytes.size > 0, identical(grammar.move(bytes[0]), some(first))
  require identical(first, first.to.string_byte(:string))
  require every i in 1..bytes.size { unescaped.has(bytes[i]) }
  claim identical(grammar.across(bytes, first.kind), some(first.to))

  if bytes.size > 1 { passes_string(grammar, bytes[..bytes.size - 1], first) }
}
