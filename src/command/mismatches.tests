// Old files have to match the export, or nothing is saved or announced.
import file_details
import server/scenarios { main_host, run_command, start_command, wait, write_file }
import ../model
import ./helpers {
  files_in, mismatch, more_orders, numbers_and_text, orders, parts, resume_numbers, resume_orders,
  run_in_pieces, split_elements, split_rows, with_tool,
}

test "a part that differs from the export is named, and nothing is saved" with scenarios {
  with_tool(() => {
    _ = resume_orders("", more_orders)
    before = files_in("o")
    expect resume_orders("", "{more_orders.replace("nib", each("nub", "ni", "nibs"))}5,ink\n")
      == mismatch("\"o/part-000002.csv\" doesn't match the export")
    expect files_in("o") == before
  })
}

test "a CSV part has to be the header and some whole rows" with scenarios {
  with_tool(() => {
    write_file(
      "o/part-000001.csv",
      each(
        "id,amount\n1,1250\n2,12",
        "id,amount\n1,1250\n2,1275",
        "id,amount\n1,1250\n\n",
        "id,amount\n2,1275\n",
        "id,Amount\n1,1250\n",
        "\u{feff}id,amount\n1,1250\n",
        "id,amount\n",
        "",
      ),
    )

    expect split_rows("-l 100 --resume", "id,amount\n1,1250\n2,1275\n3,9\n")
      == mismatch("\"o/part-000001.csv\" doesn't match the export")
  })
}

test "a JSON part has to be some whole elements, with just brackets and commas" with scenarios {
  with_tool(() => {
    write_file("o/part-000001.json", each("[1,2]", "[1,234]", "[1, 23]", "[1,23", "[1,23]\n", "[]"))
    expect split_elements("-l 99 --resume", "[1, 23, 4]")
      == mismatch("\"o/part-000001.json\" doesn't match the export")
  })
}

test "old parts needn't be full, but have to be within the limit" with scenarios {
  with_tool(() => {
    write_file("o/part-000001.json", "[1]")
    write_file("o/part-000002.json", "[2,3]")
    expect split_elements("-l 4 --resume", "[1,2,3,4]")
      == mismatch("\"o/part-000002.json\" is larger than --limit")
    expect parts(split_elements("-l {each(5, 99)} --resume", "[1,2,3,4,5]").stdout) == ["[4,5]"]
  })
}

test "old parts are numbered from 1 without a gap" with scenarios {
  with_tool(() => {
    _ = resume_orders("", more_orders)
    path = "o/part-00000{each(1..=3)}.csv"
    main_host().edit_disk(disk => { _ = disk.files.swap_remove(path) })
    expect resume_orders("", more_orders) == mismatch("\"{path}\" is missing")
  })
}

test "a part under a name that this run wouldn't give is a mismatch" with scenarios {
  with_tool(() => {
    ending = each("000001.json", "000001.csv.gz", "000001", "0000001.csv", "000000.csv")
    path = each("o/part-{ending}", "o/part-{"9".repeat(30)}.csv")
    write_file(path, "order,item\n1,pen\n")
    expect resume_orders("", orders)
      == mismatch("\"{path}\" isn't a file that this run would write")
  })
}

test "an old part that is a folder, or can't be read, is a mismatch" with scenarios {
  with_tool(() => {
    write_file("o/part-000001.json/inside", "[1]")
    expect split_elements("-l 9 --resume", "[1]")
      == mismatch("\"o/part-000001.json\" isn't a file that this run would write")
    write_file("p/part-000001.json", "[1]")
    main_host().run_function(() => file_details.chmod("p/part-000001.json", 0o200))
    expect run_command("-f json -l 9 -o p --resume", "[1]")
      == mismatch("can't read \"p/part-000001.json\": access is denied")
  })
}

test "an export that ends too soon is a mismatch" with scenarios {
  with_tool(() => {
    _ = resume_orders("", orders)
    expect resume_orders("", each("order,item\n1,pen\n", "order,item\n1,pen\n2,ink\n"))
      == mismatch("\"o/part-000002.csv\" doesn't match, since the export ends too soon")
  })
}

test "a part is missing if the records before an old set-aside one wouldn't fit in one"
    with scenarios {
  with_tool(() => {
    write_file("o/set-aside/record-000004.json", `["far too large"]`)
    expect resume_numbers(numbers_and_text) == mismatch("\"o/part-000001.json\" is missing")
    expect files_in("o").size == 1
  })
}

test "an old set-aside file has to be just what this run would write" with scenarios {
  with_tool(() => {
    path = "o/set-aside/record-000002.json"
    write_file(path, each(`["far too small"]`, `["far too large"`, `["far too large"] `, ""))
    expect resume_numbers(`[1, "far too large"]`) == mismatch("\"{path}\" doesn't match the export")
    expect resume_numbers("[1]")
      == mismatch("\"{path}\" doesn't match, since the export ends too soon")
  })
}

test "set-aside/ can't have a record that fits, or any other file" with scenarios {
  with_tool(() => {
    write_file("o/part-000001.json", "[1]")
    name =
      each("record-000001.json", "record-000002.json", "record-2.json", "record-000004.csv", "x")
    path = "o/set-aside/{name}"
    write_file(path, "[2]")
    expect resume_numbers(numbers_and_text)
      == mismatch("\"{path}\" isn't a file that this run would write")
  })
}

test "a set-aside record can't be missing before the last record of an old file" with scenarios {
  with_tool(() => {
    input = `[1, "too large", "so is this", 2]`
    write_file("o/set-aside/record-000003.json", `["so is this"]`)
    missing = "\"o/set-aside/record-000002.json\" is missing"
    expect resume_numbers(input) == mismatch(missing)
    write_file("o/part-000001.json", "[1,2]")
    expect resume_numbers(input)
      == mismatch("{missing}, or else o/part-000001.json doesn't match the export")
  })
}

test "an old set-aside row is compared to its last byte, and gets its warning" with scenarios {
  with_tool(() => {
    row = "x".repeat(200_000)
    _ = split_rows("-l 9", "k\n{row}1")
    expect split_rows("-l 9 --resume", "k\n{row}{each("2", "", "1\n")}").exit_code == 2
    expect split_rows("-l 9 --resume", "k\n{row}1").stderr.lines() == [
      model.missing_ending_warning(1),
      "safesplit: resuming after 0 records in 0 parts, 1 set aside",
      "safesplit: 0 records in 0 parts, 1 set aside",
    ]
  })
}

test "damage while matching exits with 3, unless a mismatch comes first" with scenarios {
  with_tool(() => {
    _ = resume_orders("", orders)
    before = files_in("o")
    result = resume_orders("", "order,item\n1,pen\n2,ink\n2,\"ni")
    expect result.exit_code == 3 and result.stdout == "" and files_in("o") == before
    expect result.stderr.lines() == [
      "safesplit: at byte 28: the input ends inside a quoted cell",
      "safesplit: stopped early, while matching the old files, so nothing new was saved",
    ]

    expect resume_orders("", "order,item\n1,pen\n2,ilk\n2,\"ni").exit_code == 2
  })
}

test "damage that looks like a large record exits with 3, however it arrives" with scenarios {
  with_tool(() => {
    write_file("o/part-000001.json", "[1,2]")
    if each(false, true) {
      write_file("o/set-aside/record-000002.json", `["too large"]`)
    }

    result = run_in_pieces("-f json -l 5 -o o --resume", `[1, "never closed`, each(1, 64))
    expect result.exit_code == 3 and result.stdout == ""
  })
}

test "a signal while matching saves nothing" with scenarios {
  with_tool(() => {
    write_file("o/part-000001.json", "[1,2]")
    process = start_command("-f json -o o -l 9 --resume")
    process.type_text("[1,")
    wait(1s)
    process.signal(:term)
    expect process.wait_for_exit(1s) == 143 and files_in("o").size == 1
  })
}
