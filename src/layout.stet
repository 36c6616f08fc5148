// The names of the files in the output folder.

const part_prefix = "part-"
const set_aside_prefix = "record-"
pub const set_aside_name = "set-aside"
const number_width = 6

pub data Layout { folder: Path, extension: Text }

pub fn Layout.path_of(self, name: Str) -> Path { "{@folder}/{name}" }

pub fn Layout.part_name(self, number: Int) -> Text { @file_name(part_prefix, number) }

pub fn Layout.part_path(self, number: Int) -> Path { @path_of(@part_name(number)) }

pub fn Layout.record_name(self, number: Int) -> Text { @file_name(set_aside_prefix, number) }

pub fn Layout.set_aside_folder(self) -> Path { "{@folder}/{set_aside_name}" }

pub fn Layout.set_aside_path(self, record_number: Int) -> Path {
  "{@set_aside_folder()}/{@record_name(record_number)}"
}

fn Layout.file_name(self, prefix: Str, number: Int) -> Text {
  "{prefix}{number.zero_pad(number_width)}.{@extension}"
}

// Returns none unless it's exactly the name that this run would give a part.
pub fn Layout.part_number(self, name: Str) -> Size? { @number_in(name, part_prefix) }

// The same for a set-aside record.
pub fn Layout.record_number(self, name: Str) -> Size? { @number_in(name, set_aside_prefix) }

fn Layout.number_in(self, name: Str, prefix: Str) -> Size? {
  (stem, _) = name.cut('.')
  digits = try stem.strip_prefix(prefix)
  number = try Size.of(try digits.to_int())
  if number >= 1 and name == @file_name(prefix, number) { number } else { none }
}

// Whether some run may have made it, whatever its format or whatever an uploader added to its name.
pub fn is_part_name(name: Str) -> Bool {
  (stem, _) = name.cut('.')
  number = stem.strip_prefix(part_prefix) else return false
  number.size >= number_width and number.bytes.all(byte => byte.is_digit())
}
