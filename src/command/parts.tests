// Which records go in which part, which are set aside, and when a part is announced.
import server/scenarios { CommandResult, becomes_true, read_file, start_command }
import ./helpers { orders, parts, split_elements, split_rows, with_tool }

test "an order stays with its items, under a repeated header" with scenarios {
  with_tool(() => {
    result = split_rows("--limit 23 --key order {each("", "-", "orders.csv")}", orders)
    expect result == CommandResult {
      stdout: "o/part-000001.csv\no/part-000002.csv\no/part-000003.csv\n",
      stderr: "safesplit: 4 records in 3 parts, 0 set aside\n",
    }

    expect parts(result.stdout)
      == ["order,item\n1,pen\n", "order,item\n2,ink\n2,nib\n", "order,item\n3,pad\n"]
  })
}

test "with no key, each part is filled" with scenarios {
  with_tool(() => {
    expect parts(split_rows("--limit 23", orders).stdout)
      == ["order,item\n1,pen\n2,ink\n", "order,item\n2,nib\n3,pad\n"]
  })
}

test "a byte-order mark is repeated and counted, and the separator can be chosen" with scenarios {
  with_tool(() => {
    expect parts(split_rows("-l 14 -k a -s tab", "\u{feff}a\tb\n1\t2\n3\t4\n").stdout)
      == ["\u{feff}a\tb\n1\t2\n", "\u{feff}a\tb\n3\t4\n"]
  })
}

test "1KB is 1,000 bytes, which counts the brackets and the comma" with scenarios {
  with_tool(() => {
    (first, second) = ("\"{"a".repeat(497)}\"", "\"{"b".repeat(497)}\"")
    result = split_elements("--limit 1KB", "[{first},{second}]")
    expect result.exit_code == 0 and parts(result.stdout) == ["[{first}]", "[{second}]"]
  })
}

test "JSON keys are compared by value, and an element with none stands alone" with scenarios {
  with_tool(() => {
    result = split_elements("--limit 19 --key k", `[7, {"k":1}, {"k":1.0}, {"k":2}]`)
    expect result.exit_code == 0 and result.stderr.contains("--key")
    expect parts(result.stdout) == ["[7]", `[{"k":1},{"k":1.0}]`, `[{"k":2}]`]
  })
}

test "a row that is one byte too large is set aside, and its group stays together" with scenarios {
  with_tool(() => {
    result = split_rows("-l 12 -k k", "v,k\na,1\nb,2\n123456,2\nc,2\n12345,3\n")
    expect result.exit_code == 1
    expect parts(result.stdout) == ["v,k\na,1\n", "v,k\nb,2\nc,2\n", "v,k\n12345,3\n"]
    expect read_file("o/set-aside/record-000003.csv") == "v,k\n123456,2\n"
    expect result.stderr.lines() == [
      "safesplit: record 3 is too large for any part, so it's in o/set-aside/record-000003.csv",
      "safesplit: 4 records in 3 parts, 1 set aside",
    ]
  })
}

test "a row that is set aside gets the byte-order mark and the header too" with scenarios {
  with_tool(() => {
    header = "\u{feff}v\tk\r\n"
    input = "{header}a\t1\r\nb\t2\r\n1234567\t2\r\nc\t2\r\nd\t3\r\n"
    result = split_rows("--limit 18 --key k --separator tab", input)
    expect result.exit_code == 1 and result.stderr.contains("record-000003.csv")
    expect parts(result.stdout)
      == ["{header}a\t1\r\n", "{header}b\t2\r\nc\t2\r\n", "{header}d\t3\r\n"]
    expect read_file("o/set-aside/record-000003.csv") == "{header}1234567\t2\r\n"
  })
}

test "each JSON part is an array, and so is an element that is set aside" with scenarios {
  with_tool(() => {
    input = `[ {"k":1}, {"k":2}, {"v":"far too large", "k":2}, {"k":2.0}, 7 ]`
    result = split_elements("-l 19 -k k", input)
    expect result.exit_code == 1
    expect result.stdout == "o/part-000001.json\no/part-000002.json\no/part-000003.json\n"
    expect parts(result.stdout) == [`[{"k":1}]`, `[{"k":2},{"k":2.0}]`, "[7]"]
    expect read_file("o/set-aside/record-000003.json") == `[{"v":"far too large", "k":2}]`
  })
}

test "a part is announced while the input is open, even in the middle of a group" with scenarios {
  with_tool(() => {
    process = start_command("-f csv -o o -l 23 -k order")
    process.type_text("order,item\n1,pen\n2,ink\n")
    expect not becomes_true(2s, () => process.stdout() != "")
    process.type_text("2,nib\n")
    expect becomes_true(1s, () => parts(process.stdout()) == ["order,item\n1,pen\n"])
    process.close_input()
    expect process.wait_for_exit(1s) == 0
  })
}

test "a JSON part is announced without waiting for a comma or the input's end" with scenarios {
  with_tool(() => {
    process = start_command("-f json -o o -l 5")
    process.type_text(`["a","b"`)
    expect becomes_true(1s, () => parts(process.stdout()) == [`["a"]`])
    process.type_text("]")
    expect becomes_true(1s, () => parts(process.stdout()) == [`["a"]`, `["b"]`])
    process.type_text("[]")
    expect process.wait_for_exit(1s) == 3
    expect process.stderr().contains("at byte 9: more text follows the JSON array")
  })
}
