import json
import ./scanning { Damage }
import ./scanning_helpers { Record, record, scan_all }

fn elements(text: Str, piece_size: Size? = none) -> List<Record> {
  var scanner = JsonScanner.new("k", 30)
  scan_all(edit scanner, text, piece_size else each(1, 2, 1000))
}

fn keys(text: Str) -> List<Text?> {
  elements(text).map(element => element.key.map(key => key.utf8_lossy()))
}

test "an element keeps its own text, without the space around it" {
  expect elements(" [ 1.50 ,\n\"],\\\"\", [ 1, [2] ] ,\{ } ,null,-0]\n")
    == ["1.50", `"],\""`, "[ 1, [2] ]", "\{ }", "null", "-0"].map(text => record(text))
  expect elements(" [ ] ") == []
}

test "only the element's own member is its key" {
  expect keys(`[{"a":{"k":1},"k":2,"b":3}, {"a":{"k":1}}, {"a":"k"}, ["k",1], [{"k":1}], "k"]`)
    == ["2", none, none, none, none, none]
}

test "keys are compared by value, and not by spelling" {
  expect keys(`[{"k":1.0}, {"\u006b":10e-1}, {"k":"1"}, {"k":"\u0031"}, {"k":0,"k":null}]`)
    == ["1", "1", `"1"`, `"1"`, "null"]
  expect keys(`[{"k": {"b": [1, 2], "a": " "}, "c": 1}]`) == [`{"a":" ","b":[1,2]}`]
  expect keys(`[{"k":9007199254740993}]`) == ["9007199254740993"]
}

test "an odd key is still a key" {
  expect keys(`[{"k":"\ud800"}, {"k":1e99999999999999999999999}]`).all(key => key is not none)
}

test "a key that is too long is none, and a long name doesn't hide the key" {
  long = "x".repeat(31)
  expect keys("[\{\"k\":\"{long}\"}, \{\"{long}\":1,\"k\":2}]") == [none, "2"]
}

test "anything but one whole array is refused" {
  expect elements(each(`{"a":[1]}`, "12", `"[1]"`)) fails Damage { problem: :not_array, at: 0 }
  expect elements(each("", "[", "[1,2", `["a`)) fails Damage { problem: :unclosed_array, .. }

  // An offset counts from where the previous scan stopped.
  expect elements("[1,]", 1000) fails Damage { problem: :not_json, at: 1 }
  expect elements("[1] [2]", 1000) fails Damage { problem: :text_after_array, at: 1 }
}

test "the start of a broken number isn't taken for an element" {
  var scanner = JsonScanner.new(none, 30)
  expect scanner.scan(each("[01]", "[1x]")) fails Damage { problem: :not_json, at: 2 }
}

test "finds the elements that the json library wrote" (values: List<json.Sample>, piece_size: u8) {
  texts = values.map(value => json.pretty(value.tree().json()).trim() + "")
  found = elements("[\n{texts.join(" ,\n")}\n]", Int(piece_size) + 1)
  expect found.map(element => element.text.utf8_lossy()) == texts
}
