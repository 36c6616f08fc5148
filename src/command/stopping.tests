// What is saved when a run stops early, with and without --resume.
import server/scenarios { main_host, read_file, run_command, start_command, wait, write_file }
import ./helpers { files_in, orders, parts, resume_orders, split_elements, split_rows, with_tool }

// Splits an export under the faults that `replay` names, or else under generated ones.
fn expect_whole_parts(replay: Str = "") {
  with_tool(() => {
    result = simulate(replay: replay, () => split_rows("-l 6 -k k", "k\n1\n2\n2\ntoo large\n3\n"))
    expect result.exit_code != 0

    // If the input stops in the middle of the second group, what has arrived of it fits in part 1.
    arrived = Stdin.read_into.calls.sum(call => if call.result is some(:ok(n)) { n } else { 0 })
    expected = [
      ("o/part-000001.csv", if 6 <= arrived < 8 { "k\n1\n2\n" } else { "k\n1\n" }),
      ("o/part-000002.csv", "k\n2\n2\n"),
      ("o/part-000003.csv", "k\n3\n"),
      ("o/set-aside/record-000004.csv", "k\ntoo large\n"),
    ]

    for (path, contents) in expected {
      is_promised = result.exit_code == 1 or result.stdout.contains(path)
      expect read_file(path) == contents or (read_file(path) is none and not is_promised)
    }
  })
}

test "the rows before damage are saved, and the run fails" with scenarios {
  with_tool(() => {
    result = split_rows("-l {each(9, 99)}", "a\n1\n2\n\"never closed\n3\n")
    expect result.exit_code == 3 and parts(result.stdout) == ["a\n1\n2\n"]
    expect read_file("o/set-aside/record-000003.csv") is none
    expect result.stderr.lines() == [
      "safesplit: at byte 22: the input ends inside a quoted cell",
      "safesplit: stopped early, after 2 records in 1 part, 0 set aside",
    ]
  })
}

test "a JSON array that is cut short keeps its whole elements, and fails" with scenarios {
  with_tool(() => {
    result = split_elements("-l 99", "[10,20,3")
    expect result.exit_code == 3 and parts(result.stdout) == ["[10,20]"]

    longer = run_command("-f json -l 7 -o p", "[10,20,30,4")
    expect longer.exit_code == 3 and parts(longer.stdout) == ["[10,20]", "[30]"]
    expect longer.stderr.contains("stopped early")
  })
}

test "a signal saves the whole records that were held, and leaves out a partial one"
    with scenarios {
  with_tool(() => {
    process = start_command("-f csv -o o -l 12 -k k")
    process.type_text("k\n1\n2\n2\n{each("3", "far too large for a part")}")
    wait(1s)
    process.signal(:term)
    if each(false, true) { process.close_input() }
    expect process.wait_for_exit(1s) == 143
    expect parts(process.stdout()) == ["k\n1\n2\n2\n"]
    expect files_in("o").keys() == ["o/part-000001.csv"]
    expect process.stderr().lines() == [
      "safesplit: interrupted by a signal",
      "safesplit: stopped early, after 3 records in 1 part, 0 set aside",
    ]
  })
}

test "a reader that goes away stops the run" with scenarios {
  with_tool(() => {
    process = start_command("-f csv -l 23 -o o orders.csv")
    process.close_output()
    expect process.wait_for_exit(1m) == 4
    expect files_in("o").keys().sorted() == ["o/part-000001.csv", "o/part-000002.csv"]
  })
}

test "the open part is saved and named even if the reader has gone" with scenarios {
  with_tool(() => {
    process = start_command("-f csv -l 8 -k k -o o")
    process.type_text("k\n1\n2\n2\n")
    process.close_output()
    process.type_text("2\n")
    expect process.wait_for_exit(1s) == 4 and read_file("o/part-000002.csv") == "k\n2\n2\n2\n"
    expect process.stderr().lines() == [
      "safesplit: o/part-000001.csv was saved, but not announced",
      "safesplit: o/part-000002.csv was saved, but not announced",
      "safesplit: can't write \"standard output\": it's closed, so the output is incomplete",
      "safesplit: stopped early, after 4 records in 2 parts, 0 set aside",
    ]
  })
}

test "no part follows one that can't be saved, and the summary counts only what was"
    with scenarios {
  with_tool(() => {
    process = start_command("-f csv -o o -l 6")
    process.type_text("k\n1\n")
    wait(1s)
    write_file("o/part-000002.csv", "mine")
    process.type_text("2\n3\n4\n5\n")
    expect process.wait_for_exit(1s) == 4 and parts(process.stdout()) == ["k\n1\n2\n"]
    expect read_file("o/part-000003.csv") is none
    expect process.stderr().ends_with("stopped early, after 2 records in 1 part, 0 set aside\n")
  })
}

test "the records before one that can't be set aside still get their part" with scenarios {
  with_tool(() => {
    main_host().edit_disk(disk => { disk.free_bytes = 10_000 })
    result = split_rows("-l 99", "k\n1\n2\n{"x".repeat(20_000)}\n3\n")
    expect result.exit_code == 4 and parts(result.stdout) == ["k\n1\n2\n"]
    expect files_in("o").keys() == ["o/part-000001.csv"]
    expect result.stderr.ends_with("stopped early, after 2 records in 1 part, 0 set aside\n")
  })
}

test "a full disk fails the run, and no part is announced" with scenarios {
  with_tool(() => {
    main_host().edit_disk(disk => { disk.free_bytes = 0 })
    result = split_rows("-l {each(12, 23)}", orders)
    expect result.exit_code == 4 and result.stdout == ""
    expect result.stderr.lines() is [problem, summary]
      and problem.ends_with("so the output is incomplete")
      and summary == "safesplit: stopped early, after 0 records in 0 parts, 0 set aside"
  })
}

test "whatever fails, a part is whole or absent, and is there if it was announced" with scenarios {
  expect_whole_parts()
}

test "a pipe that fails in the middle of a group keeps the rows that arrived" with scenarios {
  expect_whole_parts(replay: "short_reads(stdin, 1), error(Stdin.read_into, 7, failed(other))")
}

test "with --resume, damage doesn't save the unfinished part" with scenarios {
  with_tool(() => {
    result = resume_orders("", "{orders}3,\"ca")
    expect result.exit_code == 3 and result.stdout == "o/part-000001.csv\no/part-000002.csv\n"
    expect files_in("o").size == 2
    expect result.stderr.ends_with("stopped early, after 3 records in 2 parts, 0 set aside\n")
  })
}

test "with --resume, a signal doesn't save the unfinished part" with scenarios {
  with_tool(() => {
    process = start_command("-f csv -o o -l 6 --resume")
    process.type_text("k\n1\n2\n3\n")
    wait(1s)
    process.signal(each(:int, :term, :hup))
    if each(false, true) { process.close_input() }
    expect process.wait_for_exit(1s) is some(code) and code > 128
    expect files_in("o").keys() == ["o/part-000001.csv"]
    expect process.stderr().ends_with("stopped early, after 2 records in 1 part, 0 set aside\n")
  })
}

test "with --resume, a reader that goes away doesn't save the unfinished part" with scenarios {
  with_tool(() => {
    process = start_command("-f csv -l 23 -k order -o o --resume orders.csv")
    process.close_output()
    expect process.wait_for_exit(1m) == 4 and files_in("o").keys() == ["o/part-000001.csv"]
    expect process.stderr().ends_with("stopped early, after 1 record in 1 part, 0 set aside\n")
  })
}

test "with --resume, a record that can't be set aside doesn't save the unfinished part"
    with scenarios {
  with_tool(() => {
    main_host().edit_disk(disk => { disk.free_bytes = 10_000 })
    result = split_rows("-l 99 --resume", "k\n1\n2\n{"x".repeat(20_000)}\n3\n")
    expect result.exit_code == 4 and files_in("o").is_empty()
  })
}

test "with --resume, a JSON array's last part is still finished at its bracket" with scenarios {
  with_tool(() => {
    result = split_elements("-l 99 --resume", "[1,2] x")
    expect result.exit_code == 3 and parts(result.stdout) == ["[1,2]"]
  })
}
