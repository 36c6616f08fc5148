import ./frame { Frame }

fn pack(frame: Frame, limit: Size, records: [Text]) -> List<Text> {
  var packer = Packer.new(frame, limit), parts = List<Part>()
  for record in records {
    if packer.add(record) is some(part) { parts.push(part) }
  }

  if packer.finish() is some(part) { parts.push(part) }
  parts.map(part => part.bytes.utf8_lossy())
}

test "the brackets and commas of JSON count toward the limit" {
  expect pack(Frame.for_json(), 7, ["1", "2", "3", "4"]) == ["[1,2,3]", "[4]"]
  expect pack(Frame.for_json(), 6, ["1", "2", "3", "4"]) == ["[1,2]", "[3,4]"]
  expect pack(Frame.for_json(), 3, ["1", "2"]) == ["[1]", "[2]"]
}

test "the header is repeated, and counts toward the limit" {
  expect pack(Frame.for_csv("id\n"), 7, ["1\n", "2\n", "3\n"]) == ["id\n1\n2\n", "id\n3\n"]
  expect pack(Frame.for_csv("id\n"), 6, ["1\n", "2\n"]) == ["id\n1\n", "id\n2\n"]
}

test "no records make no parts" { expect pack(Frame.for_json(), 9, []) == [] }
