// safesplit cuts an export into files under a size limit. README.md says how to use it.
import cli
import io
import sockets
import unix { FileControl }
import ./csv_header { find_column, read_header }
import ./csv_scanner { CsvScanner }
import ./draft
import ./ending { Exit, report_early_stop, report_failure, report_finish }
import ./export { Export }
import ./frame { Frame }
import ./input_error { InputError }
import ./json_scanner { JsonScanner }
import ./layout { Layout }
import ./options { Options }
import ./out_folder
import ./output { Output }
import ./packer { Packer }
import ./refusal { Refusal }
import ./scanning { Scanner }
import ./source
import ./splitter { Settings, Splitter }

// No part that is saved is larger than --limit.
claim before Output.save_part(_, part) {
  any cli.read<Options>(_, _, _, _, _) returned options { part.bytes.size <= options.limit.bytes }
}

// No part that is saved has more than --max-records.
claim before Output.save_part(_, part) {
  any cli.read<Options>(_, _, _, _, _) returned options {
    if options.max_records is some(most) { part.records.size <= most }
  }
}

// Nor does any old part, if they may be announced.
claim before Output.announce_old_parts(output, _) {
  any cli.read<Options>(_, _, _, _, _) returned options {
    if options.max_records is some(most) {
      every part in output.parts { part.records.size <= most }
    }
  }
}

// No file is overwritten. These calls create only a name that is free, and a file can be added to
// only if it was created.
claim never uses files except [
  files.read,
  io.sync,
  io.Folder.open_or_create,
  io.Folder.open_to_edit,
  io.Folder.lock,
  io.Folder.make_folders,
  io.Folder.save_new,
  io.Folder.create_new,
  io.Folder.rename_new,
  io.File.add,
  FileControl.remove_in,
]

// None of those saves a file by its path, which could lead to a folder that has replaced the run's
// own. A folder is opened for writing only here.
claim never uses io.Folder.open_or_create except [out_folder.OutFolder.open]
claim never uses io.Folder.open_to_edit except [io.Folder.open_or_create, Output.open_set_aside]

// Nothing is removed, except by the cleanup of a draft.
claim never uses FileControl.remove_in except [draft.discard]

// Parts and set-aside records are saved and announced in no other way than the splitter's.
claim never uses io.Folder.save_new except [Output.save_part]
claim never uses io.File.add except [draft.Draft.add]
claim never uses io.Folder.rename_new except [Output.set_aside]
claim never uses Stdout except [output.announce, cli.read, cli.report]
claim never uses output.announce except [Output.save_part, Output.announce_old_parts]
claim never uses Output.announce_old_parts except [Splitter.split]
claim never uses Output.save_part except [Splitter.split]
claim never uses Output.set_aside except [Splitter.split]

// An old file is counted only by matching it.
claim never uses Output.count_old_part except [Splitter.match_part]
claim never uses Output.count_old_set_aside except [Splitter.match_set_aside]

// Nothing else takes records from the export.
claim never uses Export.next except [read_header, Splitter.split]
claim never uses Stdin except [export.open, Export.read_piece]

// No read of the export goes without a check that its file hasn't changed.
claim never uses io.Reader.fill except [source.Source.fill]

// How long the open part may take to be saved and announced after a signal.
const grace_period = 30s

fn split_export(options: Options) -> Exit {
  claim if succeeds { is_earned(result) }

  match options.format {
    :csv => split_csv(options)
    :json => split_json(options)
  }
}

fn split_csv(options: Options) -> Exit {
  claim before CsvScanner.new(_, max_key_size) { max_key_size >= options.limit.bytes }

  limit = options.limit.bytes
  scanner = CsvScanner.new(options.separator?.byte, max_key_size: limit)
  var rows = export.open(options.file?.path(), scanner)
  frame = Frame.for_csv(read_header(edit rows, limit))
  if options.key is some(name) {
    rows.scanner.set_key_column(find_column(rows.scanner.column_names, name))
  }

  split(edit rows, frame, options)
}

fn split_json(options: Options) -> Exit {
  claim before JsonScanner.new(_, max_key_size) { max_key_size >= options.limit.bytes }

  limit = options.limit.bytes
  frame = Frame.for_json()
  if frame.room(limit) < 1 {
    fail Refusal { message: "the brackets leave no room for an element under --limit" }
  }

  var elements =
    export.open(options.file?.path(), JsonScanner.new(options.key, max_key_size: limit))
  split(edit elements, frame, options)
}

fn split<S: Scanner>(edit records: Export<S>, take frame: Frame, options: Options) -> Exit {
  proved require records.is_between_records() and frame.room(options.limit.bytes) >= 1

  claim if succeeds { is_earned(result) }

  // None of --limit is held back, which would divide groups and set aside records that fit.
  claim before Splitter.split(splitter, _) { splitter.limit() == options.limit.bytes }

  // The same goes for --max-records, and there's no cap without it.
  claim before Splitter.split(splitter, _) { splitter.max_records() == options.max_records }

  // CSV, and only CSV, is checked for a last record that was cut short.
  claim before Splitter.split(splitter, _) {
    splitter.settings.expects_line_endings == (options.format is :csv)
  }

  claim before Splitter.split(splitter, _) { splitter.settings.is_resuming == options.resume }

  var splitter = start_splitter(frame, options)
  report_failure(() => split_in_folder(edit splitter, edit records)) catch exit {
    // A mismatch is a refusal, which has saved nothing.
    if exit is not :refused { report_early_stop(splitter.output) }
    return exit
  }

  report_finish(splitter.output, options.format)
}

// Takes the --out folder.
fn start_splitter(take frame: Frame, options: Options) -> Splitter {
  proved require frame.room(options.limit.bytes) >= 1
  claim if succeeds {
    result.can_start()
      and result.limit() == options.limit.bytes
      and result.max_records() == options.max_records
      and result.settings.expects_line_endings == (options.format is :csv)
      and result.settings.is_resuming == options.resume
  }

  layout = Layout { folder: options.out.path(), extension: options.format.name }
  output = Output.open(layout, is_resuming: options.resume)
  settings = Settings {
    expects_keys: options.key is not none,
    expects_line_endings: options.format is :csv,
    is_resuming: options.resume,
    announce_from: options.first_part_to_announce(first_new_part: output.old_files.part_count + 1),
  }

  Splitter.new(output, Packer.new(frame, options.limit.bytes, options.max_records), settings)
}

// If the folder has gone, that's the real cause of a mismatch or a failed write.
fn split_in_folder<S: Scanner>(edit splitter: Splitter, edit records: Export<S>) {
  proved require records.is_between_records() and splitter.can_start()

  splitter.split(edit records) catch e {
    // A check that can't be made leaves the first failure standing.
    if e is not InputError(_) {
      splitter.output.folder.check() catch io.Error(_) {}
    }

    fail e
  }
}

fn run(options: Options) -> Exit {
  claim is_earned(result)

  report_failure(() => split_export(options)) catch exit { exit }
}

// The splitter read the export to its end, and saved every record.
spec fn has_split_all(is_any_set_aside: Bool) -> Bool {
  any Splitter.split(splitter, _) returned _ {
    (splitter.output.set_aside_count > 0) == is_any_set_aside
  }
}

spec fn is_earned(exit: Exit) -> Bool {
  (exit is not :success or has_split_all(is_any_set_aside: false))
    and (exit is not :set_aside or has_split_all(is_any_set_aside: true))
}

fn main() -> u8 {
  // A run never looks like a success if it left records out. If the options are refused,
  // `cli.report` chooses the code.
  claim if result == 0 {
    has_split_all(is_any_set_aside: false) or cli.read<Options> failed _
  }

  claim if result == 1 {
    has_split_all(is_any_set_aside: true) or cli.read<Options> failed _
  }

  options = cli.read<Options>("safesplit") catch e { return cli.report(e) }

  // An endless export ends by a signal, and the records that were held still get their part.
  (exit, received) = sockets.until_signal([:int, :term, :hup], grace_period, () => run(options))
  if received is some(signal) { Signals.exit_with_signal(signal) }
  exit.code
}
