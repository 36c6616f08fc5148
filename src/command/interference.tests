// A run stops if its input file changes or its folder is replaced, at any moment.
import file_details
import io
import sim
import system
import server/scenarios { CommandResult, main_host, run_command, wait, write_file }
import ../model
import ./helpers { files_in, finished_files, parts, with_tool }

// Runs the command, and calls `interfere` just before that one of its file operations. The second
// result is none if the run had fewer.
fn run_with_interference<T: Owned>(
  arguments: Str,
  operation: Int,
  interfere: concurrent fn() -> T,
) -> (CommandResult, T?) {
  sim.pause_at_file_operation(operation, 1m, () => run_command(arguments), _ => interfere())
}

// These take several reads. Each record says which export it's from.
fn long_records(format: model.Format, letter: Str, count: Int) -> List<Text> {
  List.filled_by(count, at => {
    text = "\"{at}{letter.repeat(1000)}\""
    if format is :csv { "{text}\n" } else { text }
  })
}

fn file_of(format: model.Format, records: [Text]) -> Text {
  if format is :csv { "k\n{records.join("")}" } else { "[{records.join(",")}]" }
}

table Rewrite | letter: Str | count: Int | keeps_time: Bool {
  same_size   | "b"         | 20         | false
  longer      | "a"         | 21         | false
  shorter     | "a"         | 2          | false
  backdated   | "b"         | 21         | true
}

fn has_lock(folder: Path) -> Bool {
  main_host().run_function(() => {
    file = io.open(folder)
    file.lock(wait: 0s, shared: true) catch io.Error { reason: :busy, .. } { return true }
    file.unlock()
    false
  })
}

type Replacement = nothing | empty_folder | copy_of_folder | other_export

fn replace_folder(is_removed: Bool, replacement: Replacement) {
  var files = finished_files()
  if replacement is :other_export {
    files = Map.of_pairs([("o/part-000001.csv", copy "x\n9\n".bytes)])
  }

  main_host().run_function(() => {
    if is_removed { io.remove_tree("o") } else { io.rename("o", "moved") }
    if replacement is not :nothing { io.make_folders("o") }
  })

  if replacement is :copy_of_folder | :other_export {
    for path, bytes in files { write_file(path, bytes) }
  }
}

test "whenever the input file changes, the parts have one export, and all of it unless the run fails"
    with scenarios {
  set_time_limit(120s)
  with_tool(() => {
    format = each(model.Format.all)
    rewrite = each(Rewrite.all)
    is_resuming = each(false, true)
    operation = each(1..=90)
    before = long_records(format, "a", 20)
    after = long_records(format, rewrite.letter, rewrite.count)
    time = system.FileTime.from_seconds(0)
    write_file("export", file_of(format, before))
    main_host().run_function(() => file_details.set_times("export", time, time))
    resume = if is_resuming { "--resume" } else { "" }
    (result, parts_so_far) = run_with_interference(
      "-f {format} -l 1MB --max-records 7 -o o {resume} export",
      operation,
      () => {
        write_file("export", file_of(format, after))
        if rewrite.keeps_time {
          main_host().run_function(() => file_details.set_times("export", time, time))
        }

        finished_files().size
      },
    )

    if operation == 90 { expect parts_so_far is none }  // So no operation was left out.
    saved = parts(result.stdout)
    expect finished_files().size == saved.size
    if result.exit_code == 0 {
      // The end can't have been read before the last part was begun, nor a part saved before the
      // start was read.
      is_old = saved == before.chunks(7).map(part => file_of(format, part))
      is_new = saved == after.chunks(7).map(part => file_of(format, part))
      expect (is_old and parts_so_far is none | some(2 | 3)) or (is_new and parts_so_far == 0)
    } else {
      // A JSON array's last part doesn't wait for the file's end.
      expect parts_so_far is some(done) and (done < 3 or format is :json)
      expect result.exit_code == 3 and result.stderr.contains("changed")
      counts = if is_resuming { [0, 7, 14, 20][..] } else { List.filled_by(21, count => count)[..] }
      expect counts.any(
        count => saved == before[..count].chunks(7).map(part => file_of(format, part))
      )
    }
  })
}

test "whenever its folder is replaced, a run stops, and leaves the new one alone" with scenarios {
  set_time_limit(120s)
  with_tool(() => {
    is_removed = each(false, true)
    replacement = each(Replacement.all)
    options = each("", "--resume --announce-from 1")
    operation = each(1..=120)
    write_file("export", "k\n1\n2\ntoo large\n3\n")
    write_file(if options == "" { "o/mine" } else { "o/part-000001.csv" }, "k\n1\n")
    (result, seen) = run_with_interference("-f csv -l 4 -o o {options} export", operation, () => {
      // Until the run has its lock, no folder is its own.
      is_locked = has_lock("o")
      own_files = files_in("o")
      if is_locked { replace_folder(is_removed, replacement) }
      (is_locked, own_files, files_in("o"))
    })

    if operation == 120 { expect seen is none }  // So no operation was left out.
    some((true, own_files, new_files)) = seen else {
      expect result.exit_code == 1
      return
    }

    expect files_in("o") == new_files and result.stdout.lines().all(path => own_files.has(path))
    expect main_host().edit_disk(disk => disk.is_folder("o")) == (replacement is not :nothing)
    expect result.exit_code == 4 and result.stderr.contains("--out")
    expect not files_in("moved").keys().any(path => path.contains("/."))
  })
}
