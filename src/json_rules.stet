// The rules of a JSON export, a byte at a time. The scanner is proved to follow them.
part of json_scanner

pub spec data Element {
  key_name: Text?,
  max_name_size: Int,
  max_key_size: Int,
  grammar: Grammar,
  name: List<u8>?,  // This and the next are none if they're too long.
  key_as_written: List<u8>?,
  is_in_key: Bool,
  key: Text?,
}

type State = ProofOnly<Element>

spec fn Element.step(self, byte: u8) -> Step<State> {
  // The byte that ends a number inside an element is also the next token.
  if @grammar.move(byte) is some(move) and move.size == 0 and @depth() >= in_element {
    return @after(move.to, move.kind, []).state.step_once(byte)
  }

  @step_once(byte)
}

spec fn Element.step_once(self, byte: u8) -> Step<State> {
  if @grammar.move(byte) is some(move) {
    return @after(move.to, move.kind, if move.size == 0 { [] } else { [byte] })
  }

  Step { state: self, role: :damage(if @is_closed() { :text_after_array } else { :not_json }) }
}

spec fn Element.step_at_end(self) -> Step<State> {
  Step { state: self, role: if @is_closed() { :padding } else { :damage(:unclosed_array) } }
}

spec fn Element.depth(self) -> Int { @grammar.containers.size }

spec fn Element.is_closed(self) -> Bool { @grammar.place is :between(:nothing) }

spec fn Element.progress(self) -> Progress? {
  if @depth() > 0 and @grammar.containers[0] is not :array { return none }
  if @depth() >= in_element {
    return if @is_closed() { none } else { :inside }
  }

  match (@depth() == in_array, @grammar.place) {
    (false, :between(:value)) => :outside
    (false, :between(:nothing)) => :closed
    (true, :between(:value | :value_or_close | :comma_or_close)) => :outside
    (false, _) | (true, :between(_)) => none
    (true, :number(_) | :word(_, _)) => :inside
    (true, _) => if @grammar.is_in_name { none } else { :inside }
  }
}

// `text` is a token, or a piece of one, which leads to `grammar`.
spec fn Element.after(self, grammar: Grammar, kind: Kind, text: [u8]) -> Step<State> {
  state = Element { ..self, grammar }
  level = min(@depth(), state.depth())
  if level >= in_element {
    return Step { state: state.following_key(kind, text, level == in_element), role: :text }
  }

  if level == in_array and kind is :close | :scalar_end {
    return Step {
      state: state.ended(),
      role: if text.is_empty() { :after_text } else { :last_text },
    }
  }

  role: Role = match (level == in_array, kind) {
    (_, :space) | (true, :comma) => :padding
    (true, _) => :text
    (false, :open) if text == ['['] => :padding
    (false, :close) => :closing
    else => :damage(:not_array)
  }

  Step { state, role }
}

spec fn Element.following_key(self, kind: Kind, text: [u8], is_own_member: Bool) -> Element {
  wanted = @key_name else return self
  match kind {
    :name if is_own_member => Element { ..self, name: captured(@name, text, @max_name_size) }
    :colon if is_own_member => {
      is_in_key = @name is some(name)
        and max(name.size, wanted.size) <= Size.max_items()
        and is_spelling_of(name, wanted)
      Element {
        ..self,
        is_in_key,
        name: some([]),
        key_as_written: if is_in_key { some([]) } else { @key_as_written },
      }
    }
    :comma if is_own_member => Element { ..self, is_in_key: false }
    :space => self
    _ if @is_in_key => Element {
      ..self,
      key_as_written: captured(@key_as_written, text, @max_key_size),
    }
    else => self
  }
}

spec fn Element.ended(self) -> Element {
  key = if @key_as_written is some(written) and 0 < written.size <= Size.max_items() {
    normalized(written)
  } else {
    none
  }

  Element { ..self, key, key_as_written: some([]), is_in_key: false }
}

spec fn JsonScanner.element(self) -> Element {
  Element {
    key_name: @key_name,
    max_name_size: @name.max_size,
    max_key_size: @key_as_written.max_size,
    grammar: @syntax.grammar(),
    name: @name.contents(),
    key_as_written: @key_as_written.contents(),
    is_in_key: @is_in_key,
    key: @key_value,
  }
}

pub JsonScanner is Rules {
  State = ProofOnly<Element>
  spec fn state(self) -> State { @element() }
  spec fn progress(element: State) -> Progress? { element.progress() }
  spec fn step(element: State, byte: u8) -> Step<State> { element.step(byte) }
  spec fn step_at_end(element: State) -> Step<State> { element.step_at_end() }
  spec fn key_in(element: State) -> [u8]? {
    if element.key is some(key) { key.bytes } else { none }
  }
}

// Nothing is left out of the elements but whitespace, and the array's own brackets and commas.
pub proof fn drops_only_punctuation(element: Element, byte: u8) {
  spec role = element.step(byte).role
  claim role is not :blank_end
  claim if role is :padding {
    byte is ' ' | '\t' | '\r' | '\n' | '[' | ',' and element.depth() <= in_array
  }

  claim if role is :closing and element.progress() is not none {
    byte == ']' and element.depth() == in_array
  }
}

// Whether scanning `piece[at..to]` a byte at a time comes to the same as taking it in one step.
spec fn is_one_step(
  piece: [u8],
  element: Element,
  from: Int,
  at: Int,
  to: Int,
  step: Step<State>,
) -> Bool {
  stop = stop_in<JsonScanner>(piece, element, from, at)
  match step.role {
    :padding => identical(stop, stop_in<JsonScanner>(piece, step.state, to, to))
    :text => identical(stop, stop_in<JsonScanner>(piece, step.state, from, to))
    :last_text | :after_text =>
      identical(stop, Stop<State> { state: step.state, from, to, outcome: :record })
    :closing =>
      identical(stop, Stop<State> { state: step.state, from: to, to, outcome: :no_more_records })
    :damage(problem) => stop.problem == problem and stop.to == at
    :blank_end => false
  }
}

// The scanner may take a whole token at once.
proof fn passes_token(
  piece: [u8],
  element: Element,
  from: Int,
  at: Int,
  token: Token,
  after: Grammar,
) {
  require 0 <= at < piece.size, element.grammar.reads(piece[at..], token, after)
  claim at + token.size <= piece.size
    and is_one_step(
      piece,
      element,
      from,
      at,
      at + token.size,
      element.after(after, token.kind, piece[at..at + token.size]),
    )

  lead = if element.grammar.reads_with(piece[at..], token.size, token, after) {
    token.size
  } else {
    token.size - 1
  }

  prove element.grammar.reads_with(piece[at..], lead, token, after)
  prove piece[at..][..lead] == piece[at..at + lead]
  if lead == 0 {
    passes_move(piece, element, from, at)
  } else {
    if lead_kind(token.kind) is some(kind)
        and element.grammar.across(piece[at..at + lead], kind) is some(before) {
      passes_lead(piece, element, from, at, at + lead, kind, before)
      step = element.after(before, kind, piece[at..at + lead])
      passes_move(
        piece,
        step.state,
        if step.role is :padding { at + lead } else { from },
        at + lead,
      )
      joins(
        element,
        before,
        after,
        kind,
        token.kind,
        piece[at..at + lead],
        piece[at + lead..at + token.size],
      )
      prove piece[at..at + lead] + piece[at + lead..at + token.size] == piece[at..at + token.size]
    }
  }
}

proof fn passes_move(piece: [u8], element: Element, from: Int, at: Int) {
  require 0 <= at < piece.size
  claim if element.grammar.move(piece[at]) is some(move) {
    0 <= move.size <= 1
      and (lead_kind(move.kind) is none or move.to.containers == element.grammar.containers)
      and is_one_step(
        piece,
        element,
        from,
        at,
        at + move.size,
        element.after(move.to, move.kind, piece[at..at + move.size]),
      )
  }
}

proof fn passes_lead(
  piece: [u8],
  element: Element,
  from: Int,
  at: Int,
  to: Int,
  kind: Kind,
  after: Grammar,
) {
  require 0 <= at < to <= piece.size, kind is :space | :name | :scalar
  require identical(element.grammar.across(piece[at..to], kind), some(after))
  decreases to - at
  claim after.containers == element.grammar.containers
  claim is_one_step(piece, element, from, at, to, element.after(after, kind, piece[at..to]))

  prove piece[at..to][..to - at - 1] == piece[at..to - 1]

  if at + 1 == to {
    passes_move(piece, element, from, at)
  } else {
    if element.grammar.across(piece[at..to - 1], kind) is some(before) {
      passes_lead(piece, element, from, at, to - 1, kind, before)
      step = element.after(before, kind, piece[at..to - 1])
      passes_move(piece, step.state, if step.role is :padding { to - 1 } else { from }, to - 1)
      joins(element, before, after, kind, kind, piece[at..to - 1], piece[to - 1..to])
      prove piece[at..to - 1] + piece[to - 1..to] == piece[at..to]
    }
  }
}

// Two pieces of a token have the same effect as the whole.
proof fn joins(
  element: Element,
  middle: Grammar,
  after: Grammar,
  lead: Kind,
  kind: Kind,
  first: [u8],
  second: [u8],
) {
  require lead_kind(kind) == lead
  require middle.containers == element.grammar.containers, after.containers == middle.containers
  claim identical(
    element.after(middle, lead, first).state.after(after, kind, second).state,
    element.after(after, kind, first + second).state,
  )
}
