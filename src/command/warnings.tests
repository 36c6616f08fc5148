// The warnings for a missing key, a missing line ending and a header with no rows.
import server/scenarios { CommandResult, read_file, run_command, start_command, write_file }
import ../model
import ./helpers { files_in, parts, run_in_pieces, split_elements, split_rows, with_tool }

test "the first record with no key gets a warning" with scenarios {
  with_tool(() => {
    expect split_elements("-l 99 -k id", `[{"id":1},{"ID":1},{"ID":1}]`).stderr.lines() == [
      "safesplit: record 2 is the first with no --key field, and such records stand alone",
      "safesplit: 3 records in 1 part, 0 set aside",
    ]
  })
}

test "a last row with no line ending is saved, with a warning" with scenarios {
  with_tool(() => {
    input = "id,amount\n1,1250\n2,{each("12", "12\r", "\"1\n\"", "")}"
    result = split_rows("--limit 100", input)
    expect result.exit_code == 0 and parts(result.stdout) == [input]
    expect result.stderr.lines() == [
      "safesplit: record 2 has no line ending, so the export may have been cut short",
      "safesplit: 2 records in 1 part, 0 set aside",
    ]
  })
}

test "a last row with no line ending gets its warning if it's set aside" with scenarios {
  with_tool(() => {
    result = run_in_pieces("-f csv -l 6 -o o", "k\n1\ntoo large", each(1, 64))
    expect result.exit_code == 1 and read_file("o/set-aside/record-000002.csv") == "k\ntoo large"
    expect result.stderr.lines() == [
      model.missing_ending_warning(2),
      "safesplit: record 2 is too large for any part, so it's in o/set-aside/record-000002.csv",
      "safesplit: 1 record in 1 part, 1 set aside",
    ]
  })
}

test "a last row with no line ending gets its warning even if the reader has gone" with scenarios {
  with_tool(() => {
    process = start_command("-f csv -l {each(4, 99)} -o o")
    process.close_output()
    process.type_text("k\n1\n2")
    process.close_input()
    expect process.wait_for_exit(1s) == 4
    expect process.stderr().lines().first() == model.missing_ending_warning(2)
  })
}

test "whatever fails, a last row isn't saved without its line ending unless I'm told"
    with scenarios {
  with_tool(() => {
    last_row = each("9", "too large 9")
    result = simulate(() => split_rows("-l 6", "k\n1\n2\n{last_row}"))
    if files_in("o").any((path, bytes) => not path.contains("/.") and not bytes.ends_with("\n")) {
      expect result.stderr.contains(model.missing_ending_warning(3))
    }
  })
}

test "a blank line that is cut short isn't a record, and gets no warning" with scenarios {
  with_tool(() => {
    expect split_rows("-l 99", "a,b\n1,2\n\r").stderr
      == "safesplit: 1 record in 1 part, 0 set aside\n"
  })
}

test "old records get their warnings too, and positions count from the export's start"
    with scenarios {
  with_tool(() => {
    write_file("o/part-000001.csv", "v,k\n1,a\n2\n3,b")
    expect split_rows("-l 99 -k k --resume", "v,k\n1,a\n2\n3,b").stderr.lines() == [
      "safesplit: record 2 is the first with no --key field, and such records stand alone",
      model.missing_ending_warning(3),
      "safesplit: resuming after 3 records in 1 part, 0 set aside",
      "safesplit: 3 records in 1 part, 0 set aside",
    ]

    write_file("p/part-000001.json", "[1]")
    expect run_command("-f json -l 5 -o p --resume", `[1,"too large"]`).exit_code == 1
    expect read_file("p/set-aside/record-000002.json") == `["too large"]`
  })
}

test "a header with no rows makes no parts, and gets a warning" with scenarios {
  with_tool(() => {
    array = `[{"a": 1, "b": 2}, {"a": 3, "b": 4}]`
    input = each("a,b\n", "a,b", "id,na", "a,b\n\n", array, "{array}\n")
    expect split_rows("--limit 99 {each("", "--resume")}", input) == CommandResult {
      stderr: "{model.header_only_warning}\nsafesplit: 0 records in 0 parts, 0 set aside\n",
    }
  })
}
