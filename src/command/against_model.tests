// The whole command is compared with the slow model, on generated exports and options.
import server/scenarios { run_command, write_file }
import ../model
import ./helpers { PieceSize, files_in, lines_with, run_in_pieces, with_tool }

fn expect_messages(stderr: Str, expected: model.Expected) {
  match expected.outcome {
    :refusal(message) => expect stderr == "safesplit: {message}\n"
    :summary(counts) => expect stderr.ends_with(" {counts}\n")
  }

  var warnings = List<Text>()
  if expected.missing_ending_warning is some(warning) { warnings.push(warning) }
  if expected.has_header_only_warning { warnings.push(model.header_only_warning) }
  expect lines_with(stderr, ["cut short"]) == warnings
  expect lines_with(stderr, ["resuming", "continues"]) == expected.resuming_lines
}

// With no piece size, the export is a file.
fn expect_same_as_model(case: model.Case, piece_size: PieceSize?, resume: model.Resume? = none) {
  with_tool(() => {
    var arguments = case.arguments()
    if resume is some(given) {
      for path, bytes in given.old_files { write_file(path, bytes) }
      arguments.add(" --resume")
      if given.announce_from is some(number) { arguments.add(" --announce-from {number}") }
    }

    result = if piece_size is some(size) {
      run_in_pieces(arguments, case.input(), size)
    } else {
      write_file("export", case.input())
      run_command("{arguments} export")
    }

    if resume is some(given) and case.is_accepted() and not case.matches(given.old_files) {
      expect result.exit_code == 2 and result.stdout == "" and files_in("o") == given.old_files
      expect result.stderr.lines().last() is some(line)
        and line.starts_with("safesplit: can't resume: \"o/")
      return
    }

    expected = case.expected(resume)
    expect files_in("o") == expected.files and result.stdout == expected.stdout
    expect result.exit_code == expected.exit_code
    expect_messages(result.stderr, expected)
  })
}

// Generated exports seldom have a large record between two that share a key, at just the right
// limit.
fn awkward_case(format: model.Format, room: model.Room) -> model.Case {
  records: List<(model.Key, model.Padding)> = [
    (:b, 9),
    (:a, 0),
    (:b, 40),
    (:a, 1),
    (:a, 2),
    (:b, 0),
    (:b, 40),
    (:b, 3),
    (:missing, 0),
    (:missing, 1),
    (:empty, 0),
    (:empty, 0),
    (:missing, 40),
    (:empty, 5),
  ]

  model.Case { format, items: records.map(((key, padding)) => model.Item { key, padding }), room }
}

type Few = Int where 0 <= it <= 3
type PartSize = Int where 1 <= it <= 4
type PartSizes = List<PartSize> where it.size <= 8
type Tampering = remove | drop_byte | repeat_byte | change_byte | add_line_feed | renumber

test "a run does just what the model does" (case: model.Case, piece_size: PieceSize?)
    with scenarios {
  set_time_limit(120s)
  expect_same_as_model(case, piece_size)
}

test "a run does what the model does at every limit, with large records in and between groups"
    with scenarios {
  set_time_limit(120s)
  expect_same_as_model(awkward_case(each(model.Format.all), each(-1..=150)), none)
}

test "a run does what the model does at each --max-records, with large records in and between groups"
    with scenarios {
  set_time_limit(120s)
  case = awkward_case(each(model.Format.all), each(22, 30, 45, 60, 150))
  expect_same_as_model(
    model.Case { ..case, max_records: each(1..=5), has_key_option: each(false, true) },
    none,
  )
}

test "a resumed run does just what the model does" (
  case: model.Case,
  part_sizes: PartSizes,
  more_set_aside: Few,
  announced_again: Few?,
  piece_size: PieceSize?,
) with scenarios {
  set_time_limit(120s)
  old_files = case.old_files(part_sizes, more_set_aside)
  first_new_part = old_files.count((path, _) => path.starts_with("o/part-")) + 1
  announce_from = announced_again.map(count => max(first_new_part - count, 1))
  expect_same_as_model(case, piece_size, model.Resume { old_files, announce_from })
}

test "a resumed run does what the model does after any record, in and between groups"
    with scenarios {
  set_time_limit(120s)
  case = awkward_case(each(model.Format.all), each(22, 30, 45, 60))
  old_files = case.old_files(List.filled(each(0..=11), 1), more_set_aside: each(0..=2))
  expect_same_as_model(case, none, model.Resume { old_files })
}

test "a run with --max-records does what the model does after old parts that were made without it"
    with scenarios {
  set_time_limit(120s)
  case = awkward_case(each(model.Format.all), each(45, 150))
  old_files = case.old_files(List.filled(each(0..=3), each(1..=3)), more_set_aside: each(0, 1))
  resume = model.Resume { old_files, announce_from: 1 }
  expect_same_as_model(model.Case { ..case, max_records: each(1..=3) }, none, resume)
}

test "after an old file is tampered with, a run goes on only if the model finds a match" (
  tampering: Tampering,
  format: model.Format,
  part_sizes: PartSizes,
  choice: (u8, u8),
  piece_size: PieceSize?,
) with scenarios {
  set_time_limit(120s)
  case = awkward_case(format, 45)
  var files = case.old_files(part_sizes.map(size => Int(size)) + [2], more_set_aside: 1)
  path = copy files.keys()[choice.0 % files.size]
  var bytes = files.swap_remove(path) else panic("it was just listed")
  at = choice.1 % bytes.size
  match tampering {
    :drop_byte => _ = bytes.remove(at)
    :repeat_byte => bytes.insert(at, bytes[at])
    :change_byte => bytes[at] ^= 1
    :add_line_feed => bytes.push('\n')
    :remove | :renumber => {}
  }

  new_path = if tampering is :renumber { path.replace("-0000", "-0001") } else { path }
  if tampering is not :remove { files[new_path] = bytes }
  expect_same_as_model(case, piece_size, model.Resume { old_files: files, announce_from: 1 })
}
