// --max-records caps the records in a part, whether it's new or old.
import server/scenarios { CommandResult, becomes_true, start_command, write_file }
import ./helpers {
  files_in, has_created_nothing, mismatch, numbers_and_text, orders, parts, split_elements,
  split_rows, with_tool,
}

const five_items = "id,item\n1,pen\n2,ink\n3,nib\n4,pad\n5,cap\n"

fn resume_by_twos(options: Str, input: [u8]) -> CommandResult {
  split_rows("--limit 1000 --max-records 2 --resume {options}", input)
}

fn too_many_records(path: Str) -> CommandResult {
  mismatch("\"{path}\" is longer than --max-records allows")
}

test "with --max-records, the record after a full part starts a new one" with scenarios {
  with_tool(() => {
    result = split_rows("--limit 1000 --max-records 2", five_items)
    expect result == CommandResult {
      stdout: "o/part-000001.csv\no/part-000002.csv\no/part-000003.csv\n",
      stderr: "safesplit: 5 records in 3 parts, 0 set aside\n",
    }

    expect parts(result.stdout)
      == ["id,item\n1,pen\n2,ink\n", "id,item\n3,nib\n4,pad\n", "id,item\n5,cap\n"]
  })
}

test "--max-records counts records, and not the header, blank lines or a cell's lines"
    with scenarios {
  with_tool(() => {
    result = split_rows("--limit 1000 --max-records 2", "id,note\n1,\"a\nb\nc\"\n\n2,x\n3,y\n4,z\n")
    expect result.exit_code == 0
    expect parts(result.stdout) == ["id,note\n1,\"a\nb\nc\"\n2,x\n", "id,note\n3,y\n4,z\n"]
  })
}

test "whichever of --limit and --max-records is reached first ends the part" with scenarios {
  with_tool(() => {
    result = split_elements("--limit 9 --max-records 3", "[1,2,3,4,555555,666666]")
    expect result.exit_code == 0
    expect parts(result.stdout) == ["[1,2,3]", "[4]", "[555555]", "[666666]"]
  })
}

test "a record that is set aside doesn't count toward --max-records" with scenarios {
  with_tool(() => {
    result = split_elements("--limit 9 --max-records 2", `[1, "far too large", 2, 3, 4]`)
    expect result.exit_code == 1 and parts(result.stdout) == ["[1,2]", "[3,4]"]
    expect result.stderr.contains("record-000002.json")
  })
}

test "an order stays with its items, even if that leaves a part short of --max-records"
    with scenarios {
  with_tool(() => {
    expect parts(split_rows("--limit 1000 --max-records 2 --key order", orders).stdout)
      == ["order,item\n1,pen\n", "order,item\n2,ink\n2,nib\n", "order,item\n3,pad\n"]
  })
}

test "only an order with more than --max-records is divided, and a run resumes after it"
    with scenarios {
  with_tool(() => {
    input = "{orders}3,cap\n3,box\n"
    write_file("x.csv", input)
    first = split_rows("--limit 1000 --key order --max-records 2 x.csv", "")
    expect first.exit_code == 0
      and parts(first.stdout) == [
        "order,item\n1,pen\n",
        "order,item\n2,ink\n2,nib\n",
        "order,item\n3,pad\n3,cap\n",
        "order,item\n3,box\n",
      ]

    second = resume_by_twos("--key order", "{input}4,ink\n")
    expect second.exit_code == 0 and second.stderr.contains("resuming")
    expect second.stdout == "o/part-000005.csv\n"
  })
}

test "a part with --max-records records is announced at the next, while the input is open"
    with scenarios {
  with_tool(() => {
    process = start_command("-f csv -o o -l 99 --max-records 2")
    process.type_text("k\n1\n2\n")
    expect not becomes_true(2s, () => process.stdout() != "")
    process.type_text("3\n")
    expect becomes_true(1s, () => parts(process.stdout()) == ["k\n1\n2\n"])
  })
}

test "--max-records needs a whole number from 1 up, or else nothing is created" with scenarios {
  with_tool(() => {
    value = each("0", "-1", "1.5", "2.0", "1e3", "10k", "50,000", "x", "''", "", "9".repeat(30))
    result = split_rows("--limit 1000 --max-records {value}", five_items)
    expect result.exit_code == 2 and result.stdout == ""
    expect result.stderr.lines()[0].contains("--max-records")
    expect has_created_nothing()
  })
}

test "--max-records still needs --limit, and may be far more than a part could hold"
    with scenarios {
  with_tool(() => {
    expect split_rows("--max-records 2", five_items).exit_code == 2
    expect parts(split_rows("-l 1000 --max-records {Int.max_value()}", five_items).stdout)
      == [five_items]
  })
}

test "an old part may have fewer than --max-records, and the count starts again after it"
    with scenarios {
  with_tool(() => {
    write_file("o/part-000001.csv", "id,item\n1,pen\n")
    result = resume_by_twos("", five_items)
    expect result.exit_code == 0 and result.stderr.contains("resuming")
    expect result.stdout == "o/part-000002.csv\no/part-000003.csv\n"
    expect parts(result.stdout) == ["id,item\n2,ink\n3,nib\n", "id,item\n4,pad\n5,cap\n"]
  })
}

test "an old part with more than --max-records is a mismatch, whatever follows in the export"
    with scenarios {
  with_tool(() => {
    write_file("o/part-000001.csv", "id,item\n1,pen\n2,ink\n3,nib\n")
    input = each(five_items, "id,item\n1,pen\n2,ink\n", "id,item\n1,pen\n2,ink\n3,\"ni")
    expect resume_by_twos("--announce-from 1", input) == too_many_records("o/part-000001.csv")
    expect files_in("o").size == 1
  })
}

test "no old part is announced if a later one has more than --max-records" with scenarios {
  with_tool(() => {
    write_file("o/part-000001.json", "[1,2]")
    write_file("o/part-000002.json", "[3,4,5]")
    expect split_elements("-l 99 --max-records 2 --resume --announce-from 1", "[1,2,3,4,5,6]")
      == too_many_records("o/part-000002.json")
  })
}

test "an old set-aside record doesn't count toward an old part's --max-records" with scenarios {
  with_tool(() => {
    write_file("o/part-000001.json", "[1,2]")
    write_file("o/set-aside/record-000002.json", `["far too large"]`)
    result = split_elements("-l 9 --max-records 2 --resume", `[1, "far too large", 2, 3, 4]`)
    expect result.exit_code == 1 and parts(result.stdout) == ["[3,4]"]
  })
}

test "a part is missing if more than --max-records come before an old set-aside record"
    with scenarios {
  with_tool(() => {
    write_file("o/set-aside/record-000004.json", `["far too large"]`)
    expect split_elements("-l 9 --max-records 2 --resume", numbers_and_text)
      == mismatch("\"o/part-000001.json\" is missing")
    expect parts(split_elements("-l 9 --max-records 3 --resume", numbers_and_text).stdout)
      == ["[1,2,3]", "[4,5]"]
  })
}
