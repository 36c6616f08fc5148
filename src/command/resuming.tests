// How a run carries on after old files that match, and which of them it announces.
import server/scenarios {
  CommandResult, becomes_true, read_file, run_command, start_command, wait, write_file,
}
import ../model
import ./helpers {
  failure, files_in, finished_files, lines_with, mismatch, more_orders, numbers_and_text, orders,
  parts, resume_numbers, resume_orders, split_rows, with_tool,
}

fn group_warnings(stderr: Str) -> List<Text> { lines_with(stderr, ["continues"]) }

// A run ends that way once it has been given some of the export.
data Stop { input_percent: Percent, cause: StopCause }

type Percent = Int where 0 <= it <= 100
type StopCause = signal | kill | lost_reader
type Stops = List<Stop> where it.size <= 4

// The third record finishes two parts at once, and the fourth is set aside while a part is open.
fn resume_hard_export(options: Str = "") -> CommandResult {
  split_rows("-l 8 -k k --resume {options}", "k\n1\n2\n2,abc\ntoo large\n3\n3\n4\n4\n")
}

fn hard_export_files() -> model.Files {
  Map.of_pairs([
    ("o/part-000001.csv", copy "k\n1\n".bytes),
    ("o/part-000002.csv", copy "k\n2\n".bytes),
    ("o/part-000003.csv", copy "k\n2,abc\n".bytes),
    ("o/set-aside/record-000004.csv", copy "k\ntoo large\n".bytes),
    ("o/part-000004.csv", copy "k\n3\n3\n".bytes),
    ("o/part-000005.csv", copy "k\n4\n4\n".bytes),
  ])
}

test "with --resume and no old files, a run that finishes is like any other" with scenarios {
  with_tool(() => {
    if each(false, true) { write_file("o/readme.txt", "mine") }
    expect resume_orders("", orders) == CommandResult {
      stdout: "o/part-000001.csv\no/part-000002.csv\no/part-000003.csv\n",
      stderr: "safesplit: 4 records in 3 parts, 0 set aside\n",
    }
  })
}

test "a stopped run is resumed after its last part, and a finished one saves nothing"
    with scenarios {
  with_tool(() => {
    _ = resume_orders("", "{orders}3,\"ca")
    result = resume_orders("", more_orders)
    expect result == CommandResult {
      stdout: "o/part-000003.csv\no/part-000004.csv\n",
      stderr: """
        safesplit: resuming after 3 records in 2 parts, 0 set aside
        safesplit: 6 records in 4 parts, 0 set aside

        """,
    }

    expect parts(result.stdout) == ["order,item\n3,pad\n3,cap\n", "order,item\n4,box\n"]
    finished = files_in("o")
    again = resume_orders("", more_orders)
    expect again.exit_code == 0 and again.stdout == "" and files_in("o") == finished
  })
}

test "the records before an old set-aside one go in a new part, and the run exits with 1"
    with scenarios {
  with_tool(() => {
    write_file("o/part-000001.json", "[1,2]")
    write_file("o/set-aside/record-000004.json", `["far too large"]`)
    result = resume_numbers(numbers_and_text)
    expect result == CommandResult {
      exit_code: 1,
      stdout: "o/part-000002.json\no/part-000003.json\n",
      stderr: """
        safesplit: resuming after 2 records in 1 part, 1 set aside
        safesplit: 5 records in 3 parts, 1 set aside

        """,
    }

    expect parts(result.stdout) == ["[3,4]", "[5]"]
    expect resume_numbers(numbers_and_text).exit_code == 1 and files_in("o").size == 4
  })
}

test "however runs with --resume are stopped, they leave the files of one unbroken run" (
  case: model.Case,
  stops: Stops,
) with scenarios {
  set_time_limit(120s)
  with_tool(() => {
    arguments = "{case.arguments()} --resume"
    input = case.input()
    unbroken = case.expected(model.Resume {})
    for stop in stops {
      process = start_command(arguments)
      if stop.cause is :lost_reader { process.close_output() }
      process.type_bytes(input.bytes[..input.size * stop.input_percent / 100])
      wait(1s)
      process.signal(if stop.cause is :kill { :kill } else { :term })
      expect process.wait_for_exit(1m) is not none
      expect finished_files().all((path, bytes) => unbroken.files.get(path) == bytes)
    }

    result = run_command("{arguments} --announce-from 1", input)
    expect result.exit_code == unbroken.exit_code and result.stdout == unbroken.stdout
    expect finished_files() == unbroken.files
  })
}

test "whatever fails in a run with --resume, the next leaves the files of one unbroken run"
    with scenarios {
  set_time_limit(120s)
  with_tool(() => {
    files = hard_export_files().entry_list()
    for file in files[..each(0, 4)] { write_file(file.key, file.value) }
    first = simulate(() => resume_hard_export("--announce-from 1"))
    expect first.stdout.lines().all(path => read_file(path) is not none)
    second = resume_hard_export()
    expect second.exit_code == 1 and finished_files() == hard_export_files()
    expect not second.stdout.lines().any(path => first.stdout.contains(path))

    // That includes a file which the first run had named, but was killed before it could sync.
    scenarios.power_loss()
    expect finished_files() == hard_export_files()
  })
}

test "a group that goes on from an old part into new ones gets one warning" with scenarios {
  with_tool(() => {
    write_file("o/part-000001.csv", "order,item\n1,pen\n")
    result = resume_orders("", "order,item\n1,pen\n1,cap\n1,nib\n1,box\n2,ink\n")
    expect result.exit_code == 0
    expect parts(result.stdout) == ["order,item\n1,cap\n1,nib\n", "order,item\n1,box\n2,ink\n"]
    expect result.stderr.lines() == [
      "safesplit: resuming after 1 record in 1 part, 0 set aside",
      "safesplit: record 2 continues a group from an earlier run",
      "safesplit: 5 records in 3 parts, 0 set aside",
    ]
  })
}

test "a group goes on past a set-aside record only if that has its key" with scenarios {
  with_tool(() => {
    write_file("o/part-000001.csv", "k\n1\n")
    key = each("1", "2")
    large = "{key},too large\n"
    if each(false, true) { write_file("o/set-aside/record-000002.csv", "k\n{large}") }
    result = split_rows("-l 6 -k k --resume", "k\n1\n{large}1,too large\n1\n")
    expect result.exit_code == 1
    expect group_warnings(result.stderr)
      == if key == "1" {
        ["safesplit: record 4 continues a group from an earlier run"]
      } else {
        []
      }
  })
}

test "a group gets no warning unless a new part has some of it" with scenarios {
  with_tool(() => {
    write_file("o/part-000001.csv", "k\n1\n")
    result = split_rows("-l 6 -k k --resume", "k\n1\n{each("2\n1\n", "1,too large\n", "1\n\"cut")}")
    expect result.stderr.contains("resuming") and group_warnings(result.stderr) == []
  })
}

test "--announce-from announces the old parts from that one on, before the new" with scenarios {
  with_tool(() => {
    _ = resume_orders("", "{orders}3,\"ca")
    is_finished = each(false, true)
    if is_finished { _ = resume_orders("", more_orders) }
    from = each(1..=(if is_finished { 5 } else { 3 }))
    result = resume_orders("--announce-from {from}", more_orders)
    expect result.exit_code == 0
    expect result.stdout == List.filled_by(5 - from, at => "o/part-00000{from + at}.csv\n").join("")
  })
}

test "old parts are announced as soon as the last old record has matched, and no sooner"
    with scenarios {
  with_tool(() => {
    write_file("o/part-000001.json", "[1,2]")
    write_file("o/set-aside/record-000004.json", `["too large"]`)
    process = start_command("-f json -o o -l 5 --resume --announce-from 1")
    process.type_text(`[1,2,3,"too large`)
    expect not becomes_true(2s, () => process.stdout() != "")
    process.type_text(`"`)
    expect becomes_true(1s, () => process.stdout() == "o/part-000001.json\n")
  })
}

test "an old part that matches isn't announced if a later one doesn't" with scenarios {
  with_tool(() => {
    _ = resume_orders("", more_orders)
    expect resume_orders("--announce-from 1", "{more_orders.replace("nib", "nub")}5,ink\n")
      == mismatch("\"o/part-000002.csv\" doesn't match the export")
  })
}

test "--announce-from needs --resume, and a number from 1 to the first new part's" with scenarios {
  with_tool(() => {
    expect resume_orders("--announce-from 2", more_orders)
      == failure(2, "--announce-from 2 is past the first new part, which is 1")
    write_file("o/part-000001.csv", "order,item\n1,pen\n")
    numbers = ["3", "0", "-1", "1.5", "x", "''", "9223372036854775807", "9".repeat(30)]
    options = each(numbers.map(number => "-o o --resume --announce-from {number}"))
    for arguments in [options, "-o p --announce-from 1"] {
      result = run_command("-f csv -l 23 -k order {arguments}", more_orders)
      expect result.exit_code == 2 and result.stdout == ""
      expect result.stderr.contains("--announce-from")
    }

    expect files_in("o").size == 1 and files_in("p").is_empty()
  })
}

test "old parts that can't be announced are named, and no new part follows" with scenarios {
  with_tool(() => {
    _ = resume_orders("", "{orders}3,\"ca")
    process = start_command("-f csv -l 23 -k order -o o --resume --announce-from 1 orders.csv")
    process.close_output()
    expect process.wait_for_exit(1m) == 4 and files_in("o").size == 2
    expect process.stderr().lines()[1..] == [
      "safesplit: o/part-000001.csv was saved, but not announced",
      "safesplit: o/part-000002.csv was saved, but not announced",
      "safesplit: can't write \"standard output\": it's closed, so the output is incomplete",
      "safesplit: stopped early, after 3 records in 2 parts, 0 set aside",
    ]
  })
}
