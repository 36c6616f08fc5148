// These tests run the real main on a simulated machine.
import file_details
import server/scenarios {
  CommandResult, becomes_true, main_host, read_file, run_command, start_command, wait, write_file,
}
import ./model
import ./command/helpers {
  failure, files_in, finished_files, mismatch, more_orders, numbers_and_text, orders, parts,
  resume_numbers, resume_orders, run_in_pieces, split_elements, split_rows, with_tool,
}

test "with --resume and no old files, a run that finishes is like any other" with scenarios {
  with_tool(() => {
    if each(false, true) { write_file("o/readme.txt", "mine") }
    expect resume_orders("", orders) == CommandResult {
      stdout: "o/part-000001.csv\no/part-000002.csv\no/part-000003.csv\n",
      stderr: "safesplit: 4 records in 3 parts, 0 set aside\n",
    }
  })
}

test "a stopped run is resumed after its last part, and a finished one saves nothing"
    with scenarios {
  with_tool(() => {
    _ = resume_orders("", "{orders}3,\"ca")
    result = resume_orders("", more_orders)
    expect result == CommandResult {
      stdout: "o/part-000003.csv\no/part-000004.csv\n",
      stderr: """
        safesplit: resuming after 3 records in 2 parts, 0 set aside
        safesplit: 6 records in 4 parts, 0 set aside

        """,
    }

    expect parts(result.stdout) == ["order,item\n3,pad\n3,cap\n", "order,item\n4,box\n"]
    finished = files_in("o")
    again = resume_orders("", more_orders)
    expect again.exit_code == 0 and again.stdout == "" and files_in("o") == finished
  })
}

test "a part that differs from the export is named, and nothing is saved" with scenarios {
  with_tool(() => {
    _ = resume_orders("", more_orders)
    before = files_in("o")
    expect resume_orders("", "{more_orders.replace("nib", each("nub", "ni", "nibs"))}5,ink\n")
      == mismatch("\"o/part-000002.csv\" doesn't match the export")
    expect files_in("o") == before
  })
}

test "a CSV part has to be the header and some whole rows" with scenarios {
  with_tool(() => {
    write_file(
      "o/part-000001.csv",
      each(
        "id,amount\n1,1250\n2,12",
        "id,amount\n1,1250\n2,1275",
        "id,amount\n1,1250\n\n",
        "id,amount\n2,1275\n",
        "id,Amount\n1,1250\n",
        "\u{feff}id,amount\n1,1250\n",
        "id,amount\n",
        "",
      ),
    )

    expect split_rows("-l 100 --resume", "id,amount\n1,1250\n2,1275\n3,9\n")
      == mismatch("\"o/part-000001.csv\" doesn't match the export")
  })
}

test "a JSON part has to be some whole elements, with just brackets and commas" with scenarios {
  with_tool(() => {
    write_file("o/part-000001.json", each("[1,2]", "[1,234]", "[1, 23]", "[1,23", "[1,23]\n", "[]"))
    expect split_elements("-l 99 --resume", "[1, 23, 4]")
      == mismatch("\"o/part-000001.json\" doesn't match the export")
  })
}

test "old parts needn't be full, but have to be within the limit" with scenarios {
  with_tool(() => {
    write_file("o/part-000001.json", "[1]")
    write_file("o/part-000002.json", "[2,3]")
    expect split_elements("-l 4 --resume", "[1,2,3,4]")
      == mismatch("\"o/part-000002.json\" is larger than --limit")
    expect parts(split_elements("-l {each(5, 99)} --resume", "[1,2,3,4,5]").stdout) == ["[4,5]"]
  })
}

test "old parts are numbered from 1 without a gap" with scenarios {
  with_tool(() => {
    _ = resume_orders("", more_orders)
    path = "o/part-00000{each(1..=3)}.csv"
    main_host().edit_disk(disk => { _ = disk.files.swap_remove(path) })
    expect resume_orders("", more_orders) == mismatch("\"{path}\" is missing")
  })
}

test "a part under a name that this run wouldn't give is a mismatch" with scenarios {
  with_tool(() => {
    ending = each("000001.json", "000001.csv.gz", "000001", "0000001.csv", "000000.csv")
    path = each("o/part-{ending}", "o/part-{"9".repeat(30)}.csv")
    write_file(path, "order,item\n1,pen\n")
    expect resume_orders("", orders)
      == mismatch("\"{path}\" isn't a file that this run would write")
  })
}

test "an old part that is a folder, or can't be read, is a mismatch" with scenarios {
  with_tool(() => {
    write_file("o/part-000001.json/inside", "[1]")
    expect split_elements("-l 9 --resume", "[1]")
      == mismatch("\"o/part-000001.json\" isn't a file that this run would write")
    write_file("p/part-000001.json", "[1]")
    main_host().run_function(() => file_details.chmod("p/part-000001.json", 0o200))
    expect run_command("-f json -l 9 -o p --resume", "[1]")
      == mismatch("can't read \"p/part-000001.json\": access is denied")
  })
}

test "an export that ends too soon is a mismatch" with scenarios {
  with_tool(() => {
    _ = resume_orders("", orders)
    expect resume_orders("", each("order,item\n1,pen\n", "order,item\n1,pen\n2,ink\n"))
      == mismatch("\"o/part-000002.csv\" doesn't match, since the export ends too soon")
  })
}

test "damage while matching exits with 3, unless a mismatch comes first" with scenarios {
  with_tool(() => {
    _ = resume_orders("", orders)
    before = files_in("o")
    result = resume_orders("", "order,item\n1,pen\n2,ink\n2,\"ni")
    expect result.exit_code == 3 and result.stdout == "" and files_in("o") == before
    expect result.stderr.lines() == [
      "safesplit: at byte 28: the input ends inside a quoted cell",
      "safesplit: stopped early, while matching the old files, so nothing new was saved",
    ]

    expect resume_orders("", "order,item\n1,pen\n2,ilk\n2,\"ni").exit_code == 2
  })
}

test "a signal while matching saves nothing" with scenarios {
  with_tool(() => {
    write_file("o/part-000001.json", "[1,2]")
    process = start_command("-f json -o o -l 9 --resume")
    process.type_text("[1,")
    wait(1s)
    process.signal(:term)
    expect process.wait_for_exit(1s) == 143 and files_in("o").size == 1
  })
}

test "the records before an old set-aside one go in a new part, and the run exits with 1"
    with scenarios {
  with_tool(() => {
    write_file("o/part-000001.json", "[1,2]")
    write_file("o/set-aside/record-000004.json", `["far too large"]`)
    result = resume_numbers(numbers_and_text)
    expect result == CommandResult {
      exit_code: 1,
      stdout: "o/part-000002.json\no/part-000003.json\n",
      stderr: """
        safesplit: resuming after 2 records in 1 part, 1 set aside
        safesplit: 5 records in 3 parts, 1 set aside

        """,
    }

    expect parts(result.stdout) == ["[3,4]", "[5]"]
    expect resume_numbers(numbers_and_text).exit_code == 1 and files_in("o").size == 4
  })
}

test "a part is missing if the records before an old set-aside one wouldn't fit in one"
    with scenarios {
  with_tool(() => {
    write_file("o/set-aside/record-000004.json", `["far too large"]`)
    expect resume_numbers(numbers_and_text) == mismatch("\"o/part-000001.json\" is missing")
    expect files_in("o").size == 1
  })
}

test "an old set-aside file has to be just what this run would write" with scenarios {
  with_tool(() => {
    path = "o/set-aside/record-000002.json"
    write_file(path, each(`["far too small"]`, `["far too large"`, `["far too large"] `, ""))
    expect resume_numbers(`[1, "far too large"]`) == mismatch("\"{path}\" doesn't match the export")
    expect resume_numbers("[1]")
      == mismatch("\"{path}\" doesn't match, since the export ends too soon")
  })
}

test "set-aside/ can't have a record that fits, or any other file" with scenarios {
  with_tool(() => {
    write_file("o/part-000001.json", "[1]")
    name =
      each("record-000001.json", "record-000002.json", "record-2.json", "record-000004.csv", "x")
    path = "o/set-aside/{name}"
    write_file(path, "[2]")
    expect resume_numbers(numbers_and_text)
      == mismatch("\"{path}\" isn't a file that this run would write")
  })
}

test "a set-aside record can't be missing before the last record of an old file" with scenarios {
  with_tool(() => {
    input = `[1, "too large", "so is this", 2]`
    write_file("o/set-aside/record-000003.json", `["so is this"]`)
    missing = "\"o/set-aside/record-000002.json\" is missing"
    expect resume_numbers(input) == mismatch(missing)
    write_file("o/part-000001.json", "[1,2]")
    expect resume_numbers(input)
      == mismatch("{missing}, or else o/part-000001.json doesn't match the export")
  })
}

test "damage that looks like a large record exits with 3, however it arrives" with scenarios {
  with_tool(() => {
    write_file("o/part-000001.json", "[1,2]")
    if each(false, true) {
      write_file("o/set-aside/record-000002.json", `["too large"]`)
    }

    result = run_in_pieces("-f json -l 5 -o o --resume", `[1, "never closed`, each(1, 64))
    expect result.exit_code == 3 and result.stdout == ""
  })
}

test "an old set-aside row is compared to its last byte, and gets its warning" with scenarios {
  with_tool(() => {
    row = "x".repeat(200_000)
    _ = split_rows("-l 9", "k\n{row}1")
    expect split_rows("-l 9 --resume", "k\n{row}{each("2", "", "1\n")}").exit_code == 2
    expect split_rows("-l 9 --resume", "k\n{row}1").stderr.lines() == [
      model.cut_short_warning(1),
      "safesplit: resuming after 0 records in 0 parts, 1 set aside",
      "safesplit: 0 records in 0 parts, 1 set aside",
    ]
  })
}

fn group_warnings(stderr: Str) -> List<Text> {
  stderr.lines().filter(line => line.contains("continues")).map(line => copy line)
}

test "a group that goes on from an old part into new ones gets one warning" with scenarios {
  with_tool(() => {
    write_file("o/part-000001.csv", "order,item\n1,pen\n")
    result = resume_orders("", "order,item\n1,pen\n1,cap\n1,nib\n1,box\n2,ink\n")
    expect result.exit_code == 0
    expect parts(result.stdout) == ["order,item\n1,cap\n1,nib\n", "order,item\n1,box\n2,ink\n"]
    expect result.stderr.lines() == [
      "safesplit: resuming after 1 record in 1 part, 0 set aside",
      "safesplit: record 2 continues a group from an earlier run",
      "safesplit: 5 records in 3 parts, 0 set aside",
    ]
  })
}

test "a group goes on past a set-aside record only if that has its key" with scenarios {
  with_tool(() => {
    write_file("o/part-000001.csv", "k\n1\n")
    key = each("1", "2")
    large = "{key},too large\n"
    if each(false, true) { write_file("o/set-aside/record-000002.csv", "k\n{large}") }
    result = split_rows("-l 6 -k k --resume", "k\n1\n{large}1,too large\n1\n")
    expect result.exit_code == 1
    expect group_warnings(result.stderr)
      == if key == "1" {
        ["safesplit: record 4 continues a group from an earlier run"]
      } else {
        []
      }
  })
}

test "a group gets no warning unless a new part has some of it" with scenarios {
  with_tool(() => {
    write_file("o/part-000001.csv", "k\n1\n")
    result = split_rows("-l 6 -k k --resume", "k\n1\n{each("2\n1\n", "1,too large\n", "1\n\"cut")}")
    expect result.stderr.contains("resuming") and group_warnings(result.stderr) == []
  })
}

test "--announce-from announces the old parts from that one on, before the new" with scenarios {
  with_tool(() => {
    _ = resume_orders("", "{orders}3,\"ca")
    is_finished = each(false, true)
    if is_finished { _ = resume_orders("", more_orders) }
    from = each(1..=(if is_finished { 5 } else { 3 }))
    result = resume_orders("--announce-from {from}", more_orders)
    expect result.exit_code == 0
    expect result.stdout == List.filled_by(5 - from, at => "o/part-00000{from + at}.csv\n").join("")
  })
}

test "old parts are announced as soon as the last old record has matched, and no sooner"
    with scenarios {
  with_tool(() => {
    write_file("o/part-000001.json", "[1,2]")
    write_file("o/set-aside/record-000004.json", `["too large"]`)
    process = start_command("-f json -o o -l 5 --resume --announce-from 1")
    process.type_text(`[1,2,3,"too large`)
    expect not becomes_true(2s, () => process.stdout() != "")
    process.type_text(`"`)
    expect becomes_true(1s, () => process.stdout() == "o/part-000001.json\n")
  })
}

test "an old part that matches isn't announced if a later one doesn't" with scenarios {
  with_tool(() => {
    _ = resume_orders("", more_orders)
    expect resume_orders("--announce-from 1", "{more_orders.replace("nib", "nub")}5,ink\n")
      == mismatch("\"o/part-000002.csv\" doesn't match the export")
  })
}

test "--announce-from needs --resume, and a number from 1 to the first new part's" with scenarios {
  with_tool(() => {
    expect resume_orders("--announce-from 2", more_orders)
      == failure(2, "--announce-from 2 is past the first new part, which is 1")
    write_file("o/part-000001.csv", "order,item\n1,pen\n")
    numbers = ["3", "0", "-1", "1.5", "x", "''", "9223372036854775807", "9".repeat(30)]
    options = each(numbers.map(number => "-o o --resume --announce-from {number}"))
    for arguments in [options, "-o p --announce-from 1"] {
      result = run_command("-f csv -l 23 -k order {arguments}", more_orders)
      expect result.exit_code == 2 and result.stdout == ""
      expect result.stderr.contains("--announce-from")
    }

    expect files_in("o").size == 1 and files_in("p").is_empty()
  })
}

test "old parts that can't be announced are named, and no new part follows" with scenarios {
  with_tool(() => {
    _ = resume_orders("", "{orders}3,\"ca")
    process = start_command("-f csv -l 23 -k order -o o --resume --announce-from 1 orders.csv")
    process.close_output()
    expect process.wait_for_exit(1m) == 4 and files_in("o").size == 2
    expect process.stderr().lines()[1..] == [
      "safesplit: o/part-000001.csv was saved, but not announced",
      "safesplit: o/part-000002.csv was saved, but not announced",
      "safesplit: can't write \"standard output\": it's closed, so the output is incomplete",
      "safesplit: stopped early, after 3 records in 2 parts, 0 set aside",
    ]
  })
}

// A run ends that way once it has been given some of the export.
data Stop { input_percent: Percent, cause: StopCause }

type Percent = Int where 0 <= it <= 100
type StopCause = signal | kill | lost_reader
type Stops = List<Stop> where it.size <= 4

test "however runs with --resume are stopped, they leave the files of one unbroken run" (
  case: model.Case,
  stops: Stops,
) with scenarios {
  set_time_limit(120s)
  with_tool(() => {
    arguments = "{case.arguments()} --resume"
    input = case.input()
    unbroken = case.expected(model.Resume {})
    for stop in stops {
      process = start_command(arguments)
      if stop.cause is :lost_reader { process.close_output() }
      process.type_bytes(input.bytes[..input.size * stop.input_percent / 100])
      wait(1s)
      process.signal(if stop.cause is :kill { :kill } else { :term })
      expect process.wait_for_exit(1m) is not none
      expect finished_files().all((path, bytes) => unbroken.files.get(path) == bytes)
    }

    result = run_command("{arguments} --announce-from 1", input)
    expect result.exit_code == unbroken.exit_code and result.stdout == unbroken.stdout
    expect finished_files() == unbroken.files
  })
}

// The third record finishes two parts at once, and the fourth is set aside while a part is open.
fn resume_hard_export(options: Str = "") -> CommandResult {
  split_rows("-l 8 -k k --resume {options}", "k\n1\n2\n2,abc\ntoo large\n3\n3\n4\n4\n")
}

fn hard_export_files() -> model.Files {
  Map.of_pairs([
    ("o/part-000001.csv", copy "k\n1\n".bytes),
    ("o/part-000002.csv", copy "k\n2\n".bytes),
    ("o/part-000003.csv", copy "k\n2,abc\n".bytes),
    ("o/set-aside/record-000004.csv", copy "k\ntoo large\n".bytes),
    ("o/part-000004.csv", copy "k\n3\n3\n".bytes),
    ("o/part-000005.csv", copy "k\n4\n4\n".bytes),
  ])
}

test "whatever fails in a run with --resume, the next leaves the files of one unbroken run"
    with scenarios {
  set_time_limit(120s)
  with_tool(() => {
    files = hard_export_files().entry_list()
    for file in files[..each(0, 4)] { write_file(file.key, file.value) }
    first = simulate(() => resume_hard_export("--announce-from 1"))
    expect first.stdout.lines().all(path => read_file(path) is not none)
    second = resume_hard_export()
    expect second.exit_code == 1 and finished_files() == hard_export_files()
    expect not second.stdout.lines().any(path => first.stdout.contains(path))

    // That includes a file which the first run had named, but was killed before it could sync.
    scenarios.power_loss()
    expect finished_files() == hard_export_files()
  })
}
