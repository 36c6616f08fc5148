// Which folders a run may take, and that it never overwrites a file there.
import file_details
import io
import shlex
import system
import server/scenarios {
  check_concurrent, main_host, read_file, run_command, start_command, wait, write_file,
}
import ./helpers {
  failure, files_in, has_created_nothing, numbers_and_text, orders, parts, resume_numbers,
  split_elements, split_rows, with_tool,
}

// The last of these would stand for an LF, if it were taken for an escaped byte.
const odd_characters: List<Text> = ["\r\n", "\u{85}", "\u{2028}", "\u{10fe0a}"]

test "an --out that is an ordinary file, or is below one, is refused" with scenarios {
  with_tool(() => {
    out = each("orders.csv", "orders.csv/parts")
    expect run_command("-f csv -l 99 -o {out}", orders)
      == failure(2, "the --out folder can't be used: \"{out}\": it isn't a folder")
    expect read_file("orders.csv") == orders
  })
}

test "a folder that can't be written is refused before any record arrives" with scenarios {
  with_tool(() => {
    main_host().run_function(() => file_details.make_folder("o", 0o555))
    process = start_command("-f csv -l 99 -o {each("o", "o/parts")}")
    process.type_text("order,item\n")
    expect process.wait_for_exit(1s) == 2 and process.stderr().ends_with("access is denied\n")
  })
}

test "an --out with a line break is refused, and nothing is created" with scenarios {
  with_tool(() => {
    result = run_command("--format csv --limit 100 --out 'x{each("\n", "\r")}y'", "id\n1\n")
    expect result.exit_code == 2 and result.stdout == "" and result.stderr.contains("--out")
    expect has_created_nothing()
  })
}

test "whatever is in --out, each part is announced as one line, which is its path" with scenarios {
  set_time_limit(120s)
  with_tool(() => {
    character = each(List.filled_by(127, at => "{Char(u8(at + 1))}") + odd_characters)
    out = "x{character}{each("", "y")}"
    (format, input) = each(("csv", "k\n1\n2\n"), ("json", "[10,20]"))
    argument = shlex.join([system.decode_file_name(out)])
    result = run_command("-f {format} -l 4 -o {argument}", input)
    if result.exit_code == 0 {
      lines = result.stdout.replace("\r", "\n").lines()
      expect lines == ["{out}/part-000001.{format}", "{out}/part-000002.{format}"]
      expect parts(system.decode_file_name(result.stdout)).size == 2
    } else {
      expect out.contains("\n") or out.contains("\r")
      expect result.exit_code == 2 and result.stdout == ""
    }
  })
}

// These link to files in the same folder. A link can't lead out of it.
test "--out may be a link, and so may its set-aside/ and its old parts" with scenarios {
  with_tool(() => {
    write_file("real/uploaded/first", "[1,2]")
    main_host().run_function(() => {
      io.make_folders("real/large")
      file_details.make_symlink("real", "o")
      file_details.make_symlink("large", "real/set-aside")
      file_details.make_symlink("uploaded/first", "real/part-000001.json")
    })

    expect resume_numbers(numbers_and_text).exit_code == 1
    expect read_file("real/part-000003.json") == "[5]"
    expect read_file("real/large/record-000004.json") == `["far too large"]`
  })
}

test "a folder with an earlier run's output is refused, and left as it was" with scenarios {
  with_tool(() => {
    first = split_rows("-l {each(12, 23)}", orders)
    before = parts(first.stdout)
    expect split_elements("-l 9", "[1]")
      == failure(2, "the --out folder has an earlier run's parts or set-aside records")
    expect parts(first.stdout) == before and read_file("o/part-000001.json") is none
  })
}

test "a set-aside/ that isn't a folder is refused, though earlier parts are named first"
    with scenarios {
  with_tool(() => {
    write_file("o/set-aside", "mine")
    main_host().run_function(() => file_details.chmod("o/set-aside", each(0o644, 0o200)))
    expect split_rows("-l 99", orders)
      == failure(2, "the --out folder can't be used: \"o/set-aside\": it isn't a folder")
    write_file("o/part-00000{each(1, 2)}.csv", orders)
    expect split_rows("-l 99", orders)
      == failure(2, "the --out folder has an earlier run's parts or set-aside records")
  })
}

test "any file in set-aside/ keeps a run out of its folder" with scenarios {
  with_tool(() => {
    write_file("o/set-aside/{each("record-000001.csv", "record-000001.json", "x")}", "mine")
    expect split_rows("-l 99", orders)
      == failure(2, "the --out folder has an earlier run's parts or set-aside records")
  })
}

test "the parts can go beside other files, such as the export" with scenarios {
  with_tool(() => {
    expect parts(run_command("-f csv -l 99 -o . orders.csv").stdout) == [orders]
    expect read_file("orders.csv") == orders
  })
}

test "an export of part numbers isn't taken for an earlier run's part" with scenarios {
  with_tool(() => {
    write_file("part-numbers.csv", orders)
    expect parts(run_command("-f csv -l 99 -o . part-numbers.csv").stdout) == [orders]
  })
}

// An uploader may add to a part's name, as gzip does.
test "only a name with a part's number in it keeps a run out of its folder" with scenarios {
  with_tool(() => {
    numbers = ["000001", "999999", "1000000"]
    stem = each(numbers[..] + ["", "1", "2026", "00001", "numbers", "2026-01", "000001a", "+00001"])
    write_file("part-{stem}.{each("csv", "json", "csv.gz")}", "mine")
    expect run_command("-f csv -l 99 -o .", orders).exit_code
      == if numbers.has(stem) { 2 } else { 0 }
  })
}

test "a run that is killed in a large record doesn't keep the next out of its folder"
    with scenarios {
  with_tool(() => {
    process = start_command("-f json -o o -l 5")
    process.type_text(`["never closed`)
    wait(1s)
    process.signal(:kill)
    expect process.wait_for_exit(1s) is not none
    expect split_elements("-l 5", `["too large"]`).exit_code == 1
    expect read_file("o/set-aside/record-000001.json") == `["too large"]`
  })
}

test "a run that saved nothing doesn't keep the next out of its folder" with scenarios {
  with_tool(() => {
    expect split_elements("-l 5", `["never closed`).exit_code == 3 and files_in("o").is_empty()
    expect parts(split_elements("-l 5", "[1]").stdout) == ["[1]"]
  })
}

test "a folder is refused while another run has it, even before its first part" with scenarios {
  with_tool(() => {
    first = start_command("-f json -o o -l 9")
    first.type_text("[1,")
    wait(1s)
    expect split_elements("-l 9", "[2]") == failure(2, "another run is writing to the --out folder")
  })
}

test "two runs at once act as if one ran after the other" with scenarios {
  with_tool(() => {
    check_concurrent(
      "-f csv -l 23 -o o orders.csv",
      "-f csv -l {each(12, 17)} -o o orders.csv",
      busy: ["another run"],
    )
  })
}

test "two runs with --resume at once act as if one ran after the other" with scenarios {
  with_tool(() => {
    write_file("o/part-000001.csv", "order,item\n1,pen\n")
    check_concurrent(
      "-f csv -l 23 -o o --resume orders.csv",
      "-f csv -l {each(17, 23)} -o o --resume orders.csv",
      busy: ["another run"],
    )
  })
}

test "a file that appears during a run is kept, and the run fails" with scenarios {
  with_tool(() => {
    path = each("o/part-000001.csv", "o/set-aside/record-000002.csv")
    process = start_command("-f csv -o o -l 6")
    process.type_text("k\n1\n")
    wait(1s)
    write_file(path, "mine")
    process.type_text("too large\n")
    process.close_input()
    expect process.wait_for_exit(1s) == 4 and read_file(path) == "mine"
    expect process.stderr().contains(path)
    expect not files_in("o").keys().any(name => name.contains("/."))
  })
}
