// These tests run the real main on a simulated machine.
import file_details
import io
import sim
import system
import server/scenarios {
  CommandResult, becomes_true, main_host, read_file, run_command, start_command, wait, write_file,
}
import ./model
import ./command/helpers {
  failure, files_in, finished_files, mismatch, more_orders, numbers_and_text, orders, parts,
  resume_numbers, resume_orders, run_in_pieces, split_elements, split_rows, with_tool,
}

test "the rows before damage are saved, and the run fails" with scenarios {
  with_tool(() => {
    result = split_rows("-l {each(9, 99)}", "a\n1\n2\n\"never closed\n3\n")
    expect result.exit_code == 3 and parts(result.stdout) == ["a\n1\n2\n"]
    expect read_file("o/set-aside/record-000003.csv") is none
    expect result.stderr.lines() == [
      "safesplit: at byte 22: the input ends inside a quoted cell",
      "safesplit: stopped early, after 2 records in 1 part, 0 set aside",
    ]
  })
}

test "a JSON array that is cut short keeps its whole elements, and fails" with scenarios {
  with_tool(() => {
    result = split_elements("-l 99", "[10,20,3")
    expect result.exit_code == 3 and parts(result.stdout) == ["[10,20]"]
  })
}

test "no part follows one that can't be saved, and the summary counts only what was"
    with scenarios {
  with_tool(() => {
    process = start_command("-f csv -o o -l 6")
    process.type_text("k\n1\n")
    wait(1s)
    write_file("o/part-000002.csv", "mine")
    process.type_text("2\n3\n4\n5\n")
    expect process.wait_for_exit(1s) == 4 and parts(process.stdout()) == ["k\n1\n2\n"]
    expect read_file("o/part-000003.csv") is none
    expect process.stderr().ends_with("stopped early, after 2 records in 1 part, 0 set aside\n")
  })
}

test "the records before one that can't be set aside still get their part" with scenarios {
  with_tool(() => {
    main_host().edit_disk(disk => { disk.free_bytes = 10_000 })
    result = split_rows("-l 99", "k\n1\n2\n{"x".repeat(20_000)}\n3\n")
    expect result.exit_code == 4 and parts(result.stdout) == ["k\n1\n2\n"]
    expect files_in("o").keys() == ["o/part-000001.csv"]
    expect result.stderr.ends_with("stopped early, after 2 records in 1 part, 0 set aside\n")
  })
}

test "a reader that goes away stops the run" with scenarios {
  with_tool(() => {
    process = start_command("-f csv -l 23 -o o orders.csv")
    process.close_output()
    expect process.wait_for_exit(1m) == 4
    expect files_in("o").keys().sorted() == ["o/part-000001.csv", "o/part-000002.csv"]
  })
}

test "the open part is saved and named even if the reader has gone" with scenarios {
  with_tool(() => {
    process = start_command("-f csv -l 8 -k k -o o")
    process.type_text("k\n1\n2\n2\n")
    process.close_output()
    process.type_text("2\n")
    expect process.wait_for_exit(1s) == 4 and read_file("o/part-000002.csv") == "k\n2\n2\n2\n"
    expect process.stderr().lines() == [
      "safesplit: o/part-000001.csv was saved, but not announced",
      "safesplit: o/part-000002.csv was saved, but not announced",
      "safesplit: can't write \"standard output\": it's closed, so the output is incomplete",
      "safesplit: stopped early, after 4 records in 2 parts, 0 set aside",
    ]
  })
}

test "a full disk fails the run, and no part is announced" with scenarios {
  with_tool(() => {
    main_host().edit_disk(disk => { disk.free_bytes = 0 })
    result = split_rows("-l {each(12, 23)}", orders)
    expect result.exit_code == 4 and result.stdout == ""
    expect result.stderr.lines() is [problem, summary]
      and problem.ends_with("so the output is incomplete")
      and summary == "safesplit: stopped early, after 0 records in 0 parts, 0 set aside"
  })
}

// Splits an export under the faults that `replay` names, or else under generated ones.
fn expect_whole_parts(replay: Str = "") {
  with_tool(() => {
    result = simulate(replay: replay, () => split_rows("-l 6 -k k", "k\n1\n2\n2\ntoo large\n3\n"))
    expect result.exit_code != 0

    // If the input stops in the middle of the second group, what has arrived of it fits in part 1.
    arrived = Stdin.read_into.calls.sum(call => if call.result is some(:ok(n)) { n } else { 0 })
    expected = [
      ("o/part-000001.csv", if 6 <= arrived < 8 { "k\n1\n2\n" } else { "k\n1\n" }),
      ("o/part-000002.csv", "k\n2\n2\n"),
      ("o/part-000003.csv", "k\n3\n"),
      ("o/set-aside/record-000004.csv", "k\ntoo large\n"),
    ]

    for (path, contents) in expected {
      is_promised = result.exit_code == 1 or result.stdout.contains(path)
      expect read_file(path) == contents or (read_file(path) is none and not is_promised)
    }
  })
}

test "whatever fails, a part is whole or absent, and is there if it was announced" with scenarios {
  expect_whole_parts()
}

test "a pipe that fails in the middle of a group keeps the rows that arrived" with scenarios {
  expect_whole_parts(replay: "short_reads(stdin, 1), error(Stdin.read_into, 7, failed(other))")
}

test "a signal saves the whole records that were held, and leaves out a partial one"
    with scenarios {
  with_tool(() => {
    process = start_command("-f csv -o o -l 12 -k k")
    process.type_text("k\n1\n2\n2\n{each("3", "far too large for a part")}")
    wait(1s)
    process.signal(:term)
    if each(false, true) { process.close_input() }
    expect process.wait_for_exit(1s) == 143
    expect parts(process.stdout()) == ["k\n1\n2\n2\n"]
    expect files_in("o").keys() == ["o/part-000001.csv"]
    expect process.stderr().lines() == [
      "safesplit: interrupted by a signal",
      "safesplit: stopped early, after 3 records in 1 part, 0 set aside",
    ]
  })
}

test "with --resume and no old files, a run that finishes is like any other" with scenarios {
  with_tool(() => {
    if each(false, true) { write_file("o/readme.txt", "mine") }
    expect resume_orders("", orders) == CommandResult {
      stdout: "o/part-000001.csv\no/part-000002.csv\no/part-000003.csv\n",
      stderr: "safesplit: 4 records in 3 parts, 0 set aside\n",
    }
  })
}

test "with --resume, damage doesn't save the unfinished part" with scenarios {
  with_tool(() => {
    result = resume_orders("", "{orders}3,\"ca")
    expect result.exit_code == 3 and result.stdout == "o/part-000001.csv\no/part-000002.csv\n"
    expect files_in("o").size == 2
    expect result.stderr.ends_with("stopped early, after 3 records in 2 parts, 0 set aside\n")
  })
}

test "with --resume, a signal doesn't save the unfinished part" with scenarios {
  with_tool(() => {
    process = start_command("-f csv -o o -l 6 --resume")
    process.type_text("k\n1\n2\n3\n")
    wait(1s)
    process.signal(each(:int, :term, :hup))
    if each(false, true) { process.close_input() }
    expect process.wait_for_exit(1s) is some(code) and code > 128
    expect files_in("o").keys() == ["o/part-000001.csv"]
    expect process.stderr().ends_with("stopped early, after 2 records in 1 part, 0 set aside\n")
  })
}

test "with --resume, a reader that goes away doesn't save the unfinished part" with scenarios {
  with_tool(() => {
    process = start_command("-f csv -l 23 -k order -o o --resume orders.csv")
    process.close_output()
    expect process.wait_for_exit(1m) == 4 and files_in("o").keys() == ["o/part-000001.csv"]
    expect process.stderr().ends_with("stopped early, after 1 record in 1 part, 0 set aside\n")
  })
}

test "with --resume, a record that can't be set aside doesn't save the unfinished part"
    with scenarios {
  with_tool(() => {
    main_host().edit_disk(disk => { disk.free_bytes = 10_000 })
    result = split_rows("-l 99 --resume", "k\n1\n2\n{"x".repeat(20_000)}\n3\n")
    expect result.exit_code == 4 and files_in("o").is_empty()
  })
}

test "with --resume, a JSON array's last part is still finished at its bracket" with scenarios {
  with_tool(() => {
    result = split_elements("-l 99 --resume", "[1,2] x")
    expect result.exit_code == 3 and parts(result.stdout) == ["[1,2]"]
  })
}

test "a stopped run is resumed after its last part, and a finished one saves nothing"
    with scenarios {
  with_tool(() => {
    _ = resume_orders("", "{orders}3,\"ca")
    result = resume_orders("", more_orders)
    expect result == CommandResult {
      stdout: "o/part-000003.csv\no/part-000004.csv\n",
      stderr: """
        safesplit: resuming after 3 records in 2 parts, 0 set aside
        safesplit: 6 records in 4 parts, 0 set aside

        """,
    }

    expect parts(result.stdout) == ["order,item\n3,pad\n3,cap\n", "order,item\n4,box\n"]
    finished = files_in("o")
    again = resume_orders("", more_orders)
    expect again.exit_code == 0 and again.stdout == "" and files_in("o") == finished
  })
}

test "a part that differs from the export is named, and nothing is saved" with scenarios {
  with_tool(() => {
    _ = resume_orders("", more_orders)
    before = files_in("o")
    expect resume_orders("", "{more_orders.replace("nib", each("nub", "ni", "nibs"))}5,ink\n")
      == mismatch("\"o/part-000002.csv\" doesn't match the export")
    expect files_in("o") == before
  })
}

test "a CSV part has to be the header and some whole rows" with scenarios {
  with_tool(() => {
    write_file(
      "o/part-000001.csv",
      each(
        "id,amount\n1,1250\n2,12",
        "id,amount\n1,1250\n2,1275",
        "id,amount\n1,1250\n\n",
        "id,amount\n2,1275\n",
        "id,Amount\n1,1250\n",
        "\u{feff}id,amount\n1,1250\n",
        "id,amount\n",
        "",
      ),
    )

    expect split_rows("-l 100 --resume", "id,amount\n1,1250\n2,1275\n3,9\n")
      == mismatch("\"o/part-000001.csv\" doesn't match the export")
  })
}

test "a JSON part has to be some whole elements, with just brackets and commas" with scenarios {
  with_tool(() => {
    write_file("o/part-000001.json", each("[1,2]", "[1,234]", "[1, 23]", "[1,23", "[1,23]\n", "[]"))
    expect split_elements("-l 99 --resume", "[1, 23, 4]")
      == mismatch("\"o/part-000001.json\" doesn't match the export")
  })
}

test "old parts needn't be full, but have to be within the limit" with scenarios {
  with_tool(() => {
    write_file("o/part-000001.json", "[1]")
    write_file("o/part-000002.json", "[2,3]")
    expect split_elements("-l 4 --resume", "[1,2,3,4]")
      == mismatch("\"o/part-000002.json\" is larger than --limit")
    expect parts(split_elements("-l {each(5, 99)} --resume", "[1,2,3,4,5]").stdout) == ["[4,5]"]
  })
}

test "old parts are numbered from 1 without a gap" with scenarios {
  with_tool(() => {
    _ = resume_orders("", more_orders)
    path = "o/part-00000{each(1..=3)}.csv"
    main_host().edit_disk(disk => { _ = disk.files.swap_remove(path) })
    expect resume_orders("", more_orders) == mismatch("\"{path}\" is missing")
  })
}

test "a part under a name that this run wouldn't give is a mismatch" with scenarios {
  with_tool(() => {
    ending = each("000001.json", "000001.csv.gz", "000001", "0000001.csv", "000000.csv")
    path = each("o/part-{ending}", "o/part-{"9".repeat(30)}.csv")
    write_file(path, "order,item\n1,pen\n")
    expect resume_orders("", orders)
      == mismatch("\"{path}\" isn't a file that this run would write")
  })
}

test "an old part that is a folder, or can't be read, is a mismatch" with scenarios {
  with_tool(() => {
    write_file("o/part-000001.json/inside", "[1]")
    expect split_elements("-l 9 --resume", "[1]")
      == mismatch("\"o/part-000001.json\" isn't a file that this run would write")
    write_file("p/part-000001.json", "[1]")
    main_host().run_function(() => file_details.chmod("p/part-000001.json", 0o200))
    expect run_command("-f json -l 9 -o p --resume", "[1]")
      == mismatch("can't read \"p/part-000001.json\": access is denied")
  })
}

test "an export that ends too soon is a mismatch" with scenarios {
  with_tool(() => {
    _ = resume_orders("", orders)
    expect resume_orders("", each("order,item\n1,pen\n", "order,item\n1,pen\n2,ink\n"))
      == mismatch("\"o/part-000002.csv\" doesn't match, since the export ends too soon")
  })
}

test "damage while matching exits with 3, unless a mismatch comes first" with scenarios {
  with_tool(() => {
    _ = resume_orders("", orders)
    before = files_in("o")
    result = resume_orders("", "order,item\n1,pen\n2,ink\n2,\"ni")
    expect result.exit_code == 3 and result.stdout == "" and files_in("o") == before
    expect result.stderr.lines() == [
      "safesplit: at byte 28: the input ends inside a quoted cell",
      "safesplit: stopped early, while matching the old files, so nothing new was saved",
    ]

    expect resume_orders("", "order,item\n1,pen\n2,ilk\n2,\"ni").exit_code == 2
  })
}

test "a signal while matching saves nothing" with scenarios {
  with_tool(() => {
    write_file("o/part-000001.json", "[1,2]")
    process = start_command("-f json -o o -l 9 --resume")
    process.type_text("[1,")
    wait(1s)
    process.signal(:term)
    expect process.wait_for_exit(1s) == 143 and files_in("o").size == 1
  })
}

test "the records before an old set-aside one go in a new part, and the run exits with 1"
    with scenarios {
  with_tool(() => {
    write_file("o/part-000001.json", "[1,2]")
    write_file("o/set-aside/record-000004.json", `["far too large"]`)
    result = resume_numbers(numbers_and_text)
    expect result == CommandResult {
      exit_code: 1,
      stdout: "o/part-000002.json\no/part-000003.json\n",
      stderr: """
        safesplit: resuming after 2 records in 1 part, 1 set aside
        safesplit: 5 records in 3 parts, 1 set aside

        """,
    }

    expect parts(result.stdout) == ["[3,4]", "[5]"]
    expect resume_numbers(numbers_and_text).exit_code == 1 and files_in("o").size == 4
  })
}

test "a part is missing if the records before an old set-aside one wouldn't fit in one"
    with scenarios {
  with_tool(() => {
    write_file("o/set-aside/record-000004.json", `["far too large"]`)
    expect resume_numbers(numbers_and_text) == mismatch("\"o/part-000001.json\" is missing")
    expect files_in("o").size == 1
  })
}

test "an old set-aside file has to be just what this run would write" with scenarios {
  with_tool(() => {
    path = "o/set-aside/record-000002.json"
    write_file(path, each(`["far too small"]`, `["far too large"`, `["far too large"] `, ""))
    expect resume_numbers(`[1, "far too large"]`) == mismatch("\"{path}\" doesn't match the export")
    expect resume_numbers("[1]")
      == mismatch("\"{path}\" doesn't match, since the export ends too soon")
  })
}

test "set-aside/ can't have a record that fits, or any other file" with scenarios {
  with_tool(() => {
    write_file("o/part-000001.json", "[1]")
    name =
      each("record-000001.json", "record-000002.json", "record-2.json", "record-000004.csv", "x")
    path = "o/set-aside/{name}"
    write_file(path, "[2]")
    expect resume_numbers(numbers_and_text)
      == mismatch("\"{path}\" isn't a file that this run would write")
  })
}

test "a set-aside record can't be missing before the last record of an old file" with scenarios {
  with_tool(() => {
    input = `[1, "too large", "so is this", 2]`
    write_file("o/set-aside/record-000003.json", `["so is this"]`)
    missing = "\"o/set-aside/record-000002.json\" is missing"
    expect resume_numbers(input) == mismatch(missing)
    write_file("o/part-000001.json", "[1,2]")
    expect resume_numbers(input)
      == mismatch("{missing}, or else o/part-000001.json doesn't match the export")
  })
}

test "damage that looks like a large record exits with 3, however it arrives" with scenarios {
  with_tool(() => {
    write_file("o/part-000001.json", "[1,2]")
    if each(false, true) {
      write_file("o/set-aside/record-000002.json", `["too large"]`)
    }

    result = run_in_pieces("-f json -l 5 -o o --resume", `[1, "never closed`, each(1, 64))
    expect result.exit_code == 3 and result.stdout == ""
  })
}

test "an old set-aside row is compared to its last byte, and gets its warning" with scenarios {
  with_tool(() => {
    row = "x".repeat(200_000)
    _ = split_rows("-l 9", "k\n{row}1")
    expect split_rows("-l 9 --resume", "k\n{row}{each("2", "", "1\n")}").exit_code == 2
    expect split_rows("-l 9 --resume", "k\n{row}1").stderr.lines() == [
      model.cut_short_warning(1),
      "safesplit: resuming after 0 records in 0 parts, 1 set aside",
      "safesplit: 0 records in 0 parts, 1 set aside",
    ]
  })
}

fn group_warnings(stderr: Str) -> List<Text> {
  stderr.lines().filter(line => line.contains("continues")).map(line => copy line)
}

test "a group that goes on from an old part into new ones gets one warning" with scenarios {
  with_tool(() => {
    write_file("o/part-000001.csv", "order,item\n1,pen\n")
    result = resume_orders("", "order,item\n1,pen\n1,cap\n1,nib\n1,box\n2,ink\n")
    expect result.exit_code == 0
    expect parts(result.stdout) == ["order,item\n1,cap\n1,nib\n", "order,item\n1,box\n2,ink\n"]
    expect result.stderr.lines() == [
      "safesplit: resuming after 1 record in 1 part, 0 set aside",
      "safesplit: record 2 continues a group from an earlier run",
      "safesplit: 5 records in 3 parts, 0 set aside",
    ]
  })
}

test "a group goes on past a set-aside record only if that has its key" with scenarios {
  with_tool(() => {
    write_file("o/part-000001.csv", "k\n1\n")
    key = each("1", "2")
    large = "{key},too large\n"
    if each(false, true) { write_file("o/set-aside/record-000002.csv", "k\n{large}") }
    result = split_rows("-l 6 -k k --resume", "k\n1\n{large}1,too large\n1\n")
    expect result.exit_code == 1
    expect group_warnings(result.stderr)
      == if key == "1" {
        ["safesplit: record 4 continues a group from an earlier run"]
      } else {
        []
      }
  })
}

test "a group gets no warning unless a new part has some of it" with scenarios {
  with_tool(() => {
    write_file("o/part-000001.csv", "k\n1\n")
    result = split_rows("-l 6 -k k --resume", "k\n1\n{each("2\n1\n", "1,too large\n", "1\n\"cut")}")
    expect result.stderr.contains("resuming") and group_warnings(result.stderr) == []
  })
}

test "--announce-from announces the old parts from that one on, before the new" with scenarios {
  with_tool(() => {
    _ = resume_orders("", "{orders}3,\"ca")
    is_finished = each(false, true)
    if is_finished { _ = resume_orders("", more_orders) }
    from = each(1..=(if is_finished { 5 } else { 3 }))
    result = resume_orders("--announce-from {from}", more_orders)
    expect result.exit_code == 0
    expect result.stdout == List.filled_by(5 - from, at => "o/part-00000{from + at}.csv\n").join("")
  })
}

test "old parts are announced as soon as the last old record has matched, and no sooner"
    with scenarios {
  with_tool(() => {
    write_file("o/part-000001.json", "[1,2]")
    write_file("o/set-aside/record-000004.json", `["too large"]`)
    process = start_command("-f json -o o -l 5 --resume --announce-from 1")
    process.type_text(`[1,2,3,"too large`)
    expect not becomes_true(2s, () => process.stdout() != "")
    process.type_text(`"`)
    expect becomes_true(1s, () => process.stdout() == "o/part-000001.json\n")
  })
}

test "an old part that matches isn't announced if a later one doesn't" with scenarios {
  with_tool(() => {
    _ = resume_orders("", more_orders)
    expect resume_orders("--announce-from 1", "{more_orders.replace("nib", "nub")}5,ink\n")
      == mismatch("\"o/part-000002.csv\" doesn't match the export")
  })
}

test "--announce-from needs --resume, and a number from 1 to the first new part's" with scenarios {
  with_tool(() => {
    expect resume_orders("--announce-from 2", more_orders)
      == failure(2, "--announce-from 2 is past the first new part, which is 1")
    write_file("o/part-000001.csv", "order,item\n1,pen\n")
    numbers = ["3", "0", "-1", "1.5", "x", "''", "9223372036854775807", "9".repeat(30)]
    options = each(numbers.map(number => "-o o --resume --announce-from {number}"))
    for arguments in [options, "-o p --announce-from 1"] {
      result = run_command("-f csv -l 23 -k order {arguments}", more_orders)
      expect result.exit_code == 2 and result.stdout == ""
      expect result.stderr.contains("--announce-from")
    }

    expect files_in("o").size == 1 and files_in("p").is_empty()
  })
}

test "old parts that can't be announced are named, and no new part follows" with scenarios {
  with_tool(() => {
    _ = resume_orders("", "{orders}3,\"ca")
    process = start_command("-f csv -l 23 -k order -o o --resume --announce-from 1 orders.csv")
    process.close_output()
    expect process.wait_for_exit(1m) == 4 and files_in("o").size == 2
    expect process.stderr().lines()[1..] == [
      "safesplit: o/part-000001.csv was saved, but not announced",
      "safesplit: o/part-000002.csv was saved, but not announced",
      "safesplit: can't write \"standard output\": it's closed, so the output is incomplete",
      "safesplit: stopped early, after 3 records in 2 parts, 0 set aside",
    ]
  })
}

// A run ends that way once it has been given some of the export.
data Stop { input_percent: Percent, cause: StopCause }

type Percent = Int where 0 <= it <= 100
type StopCause = signal | kill | lost_reader
type Stops = List<Stop> where it.size <= 4

test "however runs with --resume are stopped, they leave the files of one unbroken run" (
  case: model.Case,
  stops: Stops,
) with scenarios {
  set_time_limit(120s)
  with_tool(() => {
    arguments = "{case.arguments()} --resume"
    input = case.input()
    unbroken = case.expected(model.Resume {})
    for stop in stops {
      process = start_command(arguments)
      if stop.cause is :lost_reader { process.close_output() }
      process.type_bytes(input.bytes[..input.size * stop.input_percent / 100])
      wait(1s)
      process.signal(if stop.cause is :kill { :kill } else { :term })
      expect process.wait_for_exit(1m) is not none
      expect finished_files().all((path, bytes) => unbroken.files.get(path) == bytes)
    }

    result = run_command("{arguments} --announce-from 1", input)
    expect result.exit_code == unbroken.exit_code and result.stdout == unbroken.stdout
    expect finished_files() == unbroken.files
  })
}

// The third record finishes two parts at once, and the fourth is set aside while a part is open.
fn resume_hard_export(options: Str = "") -> CommandResult {
  split_rows("-l 8 -k k --resume {options}", "k\n1\n2\n2,abc\ntoo large\n3\n3\n4\n4\n")
}

fn hard_export_files() -> model.Files {
  Map.of_pairs([
    ("o/part-000001.csv", copy "k\n1\n".bytes),
    ("o/part-000002.csv", copy "k\n2\n".bytes),
    ("o/part-000003.csv", copy "k\n2,abc\n".bytes),
    ("o/set-aside/record-000004.csv", copy "k\ntoo large\n".bytes),
    ("o/part-000004.csv", copy "k\n3\n3\n".bytes),
    ("o/part-000005.csv", copy "k\n4\n4\n".bytes),
  ])
}

test "whatever fails in a run with --resume, the next leaves the files of one unbroken run"
    with scenarios {
  set_time_limit(120s)
  with_tool(() => {
    files = hard_export_files().entry_list()
    for file in files[..each(0, 4)] { write_file(file.key, file.value) }
    first = simulate(() => resume_hard_export("--announce-from 1"))
    expect first.stdout.lines().all(path => read_file(path) is not none)
    second = resume_hard_export()
    expect second.exit_code == 1 and finished_files() == hard_export_files()
    expect not second.stdout.lines().any(path => first.stdout.contains(path))

    // That includes a file which the first run had named, but was killed before it could sync.
    scenarios.power_loss()
    expect finished_files() == hard_export_files()
  })
}

// Runs the command, and calls `interfere` just before that one of its file operations. The second
// result is none if the run had fewer.
fn run_with_interference<T: Owned>(
  arguments: Str,
  operation: Int,
  interfere: concurrent fn() -> T,
) -> (CommandResult, T?) {
  sim.pause_at_file_operation(operation, 1m, () => run_command(arguments), _ => interfere())
}

// These take several reads. Each record says which export it's from.
fn long_records(format: model.Format, letter: Str, count: Int) -> List<Text> {
  List.filled_by(count, at => {
    text = "\"{at}{letter.repeat(1000)}\""
    if format is :csv { "{text}\n" } else { text }
  })
}

fn file_of(format: model.Format, records: [Text]) -> Text {
  if format is :csv { "k\n{records.join("")}" } else { "[{records.join(",")}]" }
}

table Rewrite | letter: Str | count: Int | keeps_time: Bool {
  same_size   | "b"         | 20         | false
  longer      | "a"         | 21         | false
  shorter     | "a"         | 2          | false
  backdated   | "b"         | 21         | true
}

test "whenever the input file changes, the parts have one export, and all of it unless the run fails"
    with scenarios {
  set_time_limit(120s)
  with_tool(() => {
    format = each(model.Format.all)
    rewrite = each(Rewrite.all)
    is_resuming = each(false, true)
    operation = each(1..=90)
    before = long_records(format, "a", 20)
    after = long_records(format, rewrite.letter, rewrite.count)
    time = system.FileTime.from_seconds(0)
    write_file("export", file_of(format, before))
    main_host().run_function(() => file_details.set_times("export", time, time))
    resume = if is_resuming { "--resume" } else { "" }
    (result, parts_so_far) = run_with_interference(
      "-f {format} -l 1MB --max-records 7 -o o {resume} export",
      operation,
      () => {
        write_file("export", file_of(format, after))
        if rewrite.keeps_time {
          main_host().run_function(() => file_details.set_times("export", time, time))
        }

        finished_files().size
      },
    )

    if operation == 90 { expect parts_so_far is none }  // So no operation was left out.
    saved = parts(result.stdout)
    expect finished_files().size == saved.size
    if result.exit_code == 0 {
      // The end can't have been read before the last part was begun, nor a part saved before the
      // start was read.
      is_old = saved == before.chunks(7).map(part => file_of(format, part))
      is_new = saved == after.chunks(7).map(part => file_of(format, part))
      expect (is_old and parts_so_far is none | some(2 | 3)) or (is_new and parts_so_far == 0)
    } else {
      // A JSON array's last part doesn't wait for the file's end.
      expect parts_so_far is some(done) and (done < 3 or format is :json)
      expect result.exit_code == 3 and result.stderr.contains("changed")
      counts = if is_resuming { [0, 7, 14, 20][..] } else { List.filled_by(21, count => count)[..] }
      expect counts.any(
        count => saved == before[..count].chunks(7).map(part => file_of(format, part))
      )
    }
  })
}

fn has_lock(folder: Path) -> Bool {
  main_host().run_function(() => {
    file = io.open(folder)
    file.lock(wait: 0s, shared: true) catch io.Error { reason: :busy, .. } { return true }
    file.unlock()
    false
  })
}

type Replacement = nothing | empty_folder | copy_of_folder | other_export

fn replace_folder(is_removed: Bool, replacement: Replacement) {
  var files = finished_files()
  if replacement is :other_export {
    files = Map.of_pairs([("o/part-000001.csv", copy "x\n9\n".bytes)])
  }

  main_host().run_function(() => {
    if is_removed { io.remove_tree("o") } else { io.rename("o", "moved") }
    if replacement is not :nothing { io.make_folders("o") }
  })

  if replacement is :copy_of_folder | :other_export {
    for path, bytes in files { write_file(path, bytes) }
  }
}

test "whenever its folder is replaced, a run stops, and leaves the new one alone" with scenarios {
  set_time_limit(120s)
  with_tool(() => {
    is_removed = each(false, true)
    replacement = each(Replacement.all)
    options = each("", "--resume --announce-from 1")
    operation = each(1..=120)
    write_file("export", "k\n1\n2\ntoo large\n3\n")
    write_file(if options == "" { "o/mine" } else { "o/part-000001.csv" }, "k\n1\n")
    (result, seen) = run_with_interference("-f csv -l 4 -o o {options} export", operation, () => {
      // Until the run has its lock, no folder is its own.
      is_locked = has_lock("o")
      own_files = files_in("o")
      if is_locked { replace_folder(is_removed, replacement) }
      (is_locked, own_files, files_in("o"))
    })

    if operation == 120 { expect seen is none }  // So no operation was left out.
    some((true, own_files, new_files)) = seen else {
      expect result.exit_code == 1
      return
    }

    expect files_in("o") == new_files and result.stdout.lines().all(path => own_files.has(path))
    expect main_host().edit_disk(disk => disk.is_folder("o")) == (replacement is not :nothing)
    expect result.exit_code == 4 and result.stderr.contains("--out")
    expect not files_in("moved").keys().any(path => path.contains("/."))
  })
}
