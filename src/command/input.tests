// The encodings that can be read, and the exports and options that are refused.
import system
import server/scenarios { CommandResult, run_command }
import ../model
import ./helpers { failure, files_in, orders, split_elements, split_rows, widened, with_tool }

test "--key can name a column in an encoding other than UTF-8" with scenarios {
  with_tool(() => {
    name = concat(["n", [0xb0]])  // It's n° in Latin-1.
    input = concat([name, "\n1\n2\n2\n"])
    expect split_rows("-l 7 -k {system.decode_file_name(name)}", input).exit_code == 0
    expect files_in("o").get("o/part-000002.csv") == concat([name, "\n2\n2\n"])
  })
}

test "UTF-16 is refused even with no byte-order mark" with scenarios {
  with_tool(() => {
    expect split_rows("-l 8", "k\n1\n2\n".bytes.flat_map(byte => [byte, 0]))
      == failure(3, "at byte 0: the header has a NUL, so the input may be UTF-16 or compressed")
  })
}

test "no export in a wide encoding is split" (case: model.Case, is_utf32: Bool, is_big_endian: Bool)
    with scenarios {
  set_time_limit(120s)
  with_tool(() => {
    input = widened(case.input(), if is_utf32 { 4 } else { 2 }, is_big_endian)
    expect run_command("-f {case.format} -l 200 -o o", input).exit_code == 3
    expect files_in("o").is_empty()
  })
}

test "options and inputs that can't be used" with scenarios {
  with_tool(() => {
    expect split_rows("-l 11", orders)
      == failure(2, "the header leaves no room for a row under --limit")
    expect split_rows("-l 99 -k id", orders) == failure(2, "the header has no column named id")
    expect split_rows("-l 99 -k order", "Order,item\n1,pen\n")
      == failure(2, "the header has no column named order")
    expect split_rows("-l 99 -k a", "a,a\n")
      == failure(2, "the header has more than one column named a")
    expect split_rows("-l 99", "") == failure(3, "at byte 0: the input is empty, with no header")
    expect split_rows("-l 99 x", "") == failure(3, "can't read \"x\": no such file or folder")
    for options in ["", "-l 0", "-l -1", "-l 1.5", "-l big", "-l 1e30", "-l 99 -s ab"] {
      result = split_rows(options, orders)
      expect result.exit_code == 2 and result.stdout == ""
    }
  })
}

test "an empty JSON array, and options that JSON can't use" with scenarios {
  with_tool(() => {
    expect split_elements("-l 3", each("\u{feff}[]\n", " [ ]\n"))
      == CommandResult { stderr: "safesplit: 0 records in 0 parts, 0 set aside\n" }
    expect split_elements("-l 2", "[1]")
      == failure(2, "the brackets leave no room for an element under --limit")
    expect split_elements("-l 9 -s tab", "[1]").stderr.contains("only for --format csv")
  })
}
