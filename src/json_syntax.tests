import json

fn is_valid(text: [u8], piece_size: Size) -> Bool {
  // Nothing but the byte after it ends a number.
  input = concat([text, " "])
  var syntax = Syntax.new(), at = 0
  while at < input.size {
    token = syntax.next(input[at..].first_items(piece_size)) catch _ { return false }
    at += token.size
  }

  syntax.is_complete()
}

fn expect_same_as_library(text: [u8]) {
  options = json.Options { allow_duplicates: true, from_request: true, max_depth: 10_000 }
  var is_json = true
  _ = json.parse_with(text, options) catch _ { is_json = false }
  expect is_valid(text, 1) == is_json and is_valid(text, 1000) == is_json
}

const sample = `{"a\"\u00e9\n":[0,-1.50e+3,2E7,true,false,null,{},[]], "é€😀" : {"b":""}}`

test "agrees with the json library on every change of one byte, and every cut" {
  set_time_limit(120s)
  expect is_valid(sample, 1)
  for at in 0..sample.size {
    expect_same_as_library(sample.bytes[..at])
    expect_same_as_library(concat([sample.bytes[..at], sample.bytes[at + 1..]]))
    for byte in 0..256 {
      var changed = copy sample.bytes
      changed[at] = u8(byte)
      expect_same_as_library(changed)
    }
  }
}

// Calls `check` with every sequence of `count` symbols after `prefix`, and every shorter one.
fn each_text(prefix: [u8], symbols: [u8], count: Int, check: fn([u8])) {
  check(prefix)
  if count == 0 { return }
  for symbol in symbols {
    each_text(concat([prefix, [symbol]]), symbols, count - 1, check)
  }
}

test "agrees with the json library on every short number and structure" {
  set_time_limit(120s)
  each_text("", "-+01.e", 5, text => expect_same_as_library(text))
  each_text("", `[]{},:1"`, 5, text => expect_same_as_library(text))
}

test "agrees with the json library at the edges of UTF-8" {
  edges: [u8; 6] = [0x80, 0x8f, 0x90, 0x9f, 0xa0, 0xbf]
  for lead in 0xc0..0xf6 {
    each_text(['"', u8(lead)], edges, 3, text => expect_same_as_library(concat([text, "\""])))
  }
}

test "accepts generated JSON" (value: json.Sample) { expect is_valid(value.tree().json(), 3) }

test "nesting has no limit" {
  expect is_valid("[".repeat(50_000) + "]".repeat(50_000), 1000)
}
