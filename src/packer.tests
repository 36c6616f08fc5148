import ./frame { Frame }

// A record's key is its first byte, if that's a letter.
fn key_of(record: Str) -> [u8]? {
  if record[0].is_letter() { record.bytes[..1] } else { none }
}

fn pack(frame: Frame, limit: Size, records: [Text], max_records: MaxRecords? = none) -> List<Text> {
  var packer = Packer.new(frame, limit, max_records), parts = List<Part>()
  for record in records {
    if record.size > packer.room() {
      packer.note_key(key_of(record))
    } else {
      parts.append(packer.add(record, key_of(record)))
    }
  }

  if packer.finish() is some(part) { parts.push(part) }
  parts.map(part => part.bytes.utf8_lossy())
}

// Each part has room for three records of one byte.
fn pack_by_threes(records: Str) -> List<Text> {
  pack(Frame.for_json(), 7, records.words().map(word => "{word}"))
}

// Each part has bytes to spare.
fn pack_at_most(max_records: MaxRecords, records: Str) -> List<Text> {
  pack(Frame.for_json(), 99, records.words().map(word => "{word}"), max_records)
}

test "the brackets and commas of JSON count toward the limit" {
  expect pack(Frame.for_json(), 7, ["1", "2", "3", "4"]) == ["[1,2,3]", "[4]"]
  expect pack(Frame.for_json(), 6, ["1", "2", "3", "4"]) == ["[1,2]", "[3,4]"]
  expect pack(Frame.for_json(), 3, ["1", "2"]) == ["[1]", "[2]"]
}

test "the header is repeated, and counts toward the limit" {
  expect pack(Frame.for_csv("id\n"), 7, ["1\n", "2\n", "3\n"]) == ["id\n1\n2\n", "id\n3\n"]
  expect pack(Frame.for_csv("id\n"), 6, ["1\n", "2\n"]) == ["id\n1\n", "id\n2\n"]
}

test "no records make no parts" { expect pack(Frame.for_json(), 9, []) == [] }

test "a group that outgrows the open part moves whole to the next" {
  expect pack_by_threes("a a b b c") == ["[a,a]", "[b,b,c]"]
  expect pack_by_threes("a b b b") == ["[a]", "[b,b,b]"]
}

test "a group that is too large for any part starts its own, and shares its last" {
  expect pack_by_threes("a b b b b c c") == ["[a]", "[b,b,b]", "[b,c,c]"]
}

test "one record can finish two parts" {
  expect pack_by_threes("a b b1234") == ["[a]", "[b]", "[b1234]"]
}

test "only consecutive records form a group" {
  expect pack_by_threes("a b a b") == ["[a,b,a]", "[b]"]
}

test "a record that is set aside ends a group only if its key is different" {
  expect pack_by_threes("x y a a_too_large a") == ["[x,y]", "[a,a]"]
  expect pack_by_threes("a a b_too_large a a") == ["[a,a]", "[a,a]"]
}

test "a part takes no more than the most records, and no empty one follows a full one" {
  expect pack_at_most(2, "1 2 3 4 5") == ["[1,2]", "[3,4]", "[5]"]
  expect pack_at_most(2, "1 2 3 4") == ["[1,2]", "[3,4]"]
  expect pack_at_most(1, "1 2") == ["[1]", "[2]"]
}

test "a group that would take the open part past the most records moves whole to the next" {
  expect pack_at_most(3, "a a b b c") == ["[a,a]", "[b,b,c]"]
  expect pack_at_most(3, "a b b b") == ["[a]", "[b,b,b]"]
}

test "a group with more than the most records starts its own part, and shares its last" {
  expect pack_at_most(3, "a b b b b c c") == ["[a]", "[b,b,b]", "[b,c,c]"]
  expect pack_at_most(1, "a a b") == ["[a]", "[a]", "[b]"]
}
