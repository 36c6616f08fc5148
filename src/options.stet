// The command line.
import cli
import csv
import settings
import ./packer { MaxRecords }
import ./refusal { Refusal }

// Cuts an export into numbered files under a size limit, and prints each one's path when it's
// finished. Records that are too large for any part go in the folder's set-aside/.
pub data Options {
  file: cli.FileOrDash?,  // the export, which is standard input by default
  format: Format,  // CSV rows under a header, or the elements of one JSON array
  limit: Limit,  // the largest part, as in 5000, 10MB (10,000,000) or 10MiB
  max_records: MaxRecords?,  // the most records in a part, not counting the header
  out: cli.File,  // the folder for the parts
  key: Text?,  // keep consecutive records together if this field is the same
  separator: Separator?,  // what is between CSV cells: one character, or "tab" (default: a comma)
  resume: Bool,  // carry on after the folder's old files, and save no unfinished part
  announce_from: PartNumber?,  // with --resume, announce the old parts from this one on too
}
  where format is :csv or separator is none, "--separator is only for --format csv",
    resume or announce_from is none, "--announce-from is only for --resume",
    is_one_line(out.text()), "--out can't have a line feed or a carriage return"

// Each part's path is announced as one line, and begins with the folder's.
fn is_one_line(text: Str) -> Bool { not text.has('\n') and not text.has('\r') }

pub fn Options.first_part_to_announce(self, first_new_part: Int) -> Int {
  number = @announce_from else return first_new_part
  if number > first_new_part {
    fail Refusal {
      message: "--announce-from {number} is past the first new part, which is {first_new_part}",
    }
  }

  number
}

pub type PartNumber = Int where it >= 1, "must be 1 or more"

// A format's name is also its files' extension.
pub type Format = csv | json

pub Options is cli.Cli {
  file as "FILE",
  format as "-f --format",
  limit as "-l --limit SIZE",
  max_records as "--max-records N",
  out as "-o --out FOLDER",
  key as "-k --key NAME",
  separator as "-s --separator CHAR",
  announce_from as "--announce-from N"
}

pub data Limit { bytes: Size }

pub Limit is Shown {
  fn text(self) -> Text { "{@bytes}" }
}

pub Limit is FromText {
  misfit = "must be a size of at least one byte, such as 5000, 10MB or 10MiB"

  // A form that says 10 MB may mean either base, and the decimal one is under both.
  fn read(text: Str) -> Limit? {
    bytes = try Size.of(try settings.SizeBase.decimal.parse_size(text))
    if bytes == 0 { none } else { Limit { bytes } }
  }
}

pub data Separator { byte: csv.Separator }

pub Separator is Shown {
  fn text(self) -> Text { "{Char(@byte)}" }
}

pub Separator is FromText {
  misfit = "must be \"tab\", or one ASCII character that isn't a quote or a line break"

  fn read(text: Str) -> Separator? {
    if text == "tab" { return Separator { byte: '\t' } }
    [byte] = text.bytes else return none
    Separator { byte: try csv.Separator.of(byte) }
  }
}
