// A slow model of a whole run, which command/against_model.tests compares the command with. It
// starts from the records, so it never has to find them, and it shares no code with the program.

pub type Format = csv | json

// With so few keys, neighbors often share one.
pub type Key = a | b | empty | missing
pub type Padding = Int where 0 <= it <= 40

pub data Item {
  key: Key,
  padding: Padding,
  is_spelled_oddly: Bool = false,
  follows_space: Bool = false,
}

pub type Items = List<Item> where it.size <= 24

// The limit, less the header or the brackets.
pub type Room = Int where -1 <= it <= 150

// Few exports would reach a larger one.
pub type MaxRecords = Int where 1 <= it <= 5

pub table Separator | text: Str | option: Str | words: Str {
  comma             | ","       | "-s ,"      | "a comma"
  semicolon         | ";"       | "-s ';'"    | "a semicolon (;)"
  tab               | "\t"      | "-s tab"    | "a tab"
  bar               | "|"       | "-s '|'"    | "a vertical bar (|)"
}

// How many columns come before the key's.
pub type KeyColumn = Int where 0 <= it <= 2

// What follows the last record. `abrupt` leaves out the final line ending.
pub type Ending = plain | abrupt | unclosed_quote | stray_text

pub data Case {
  format: Format,
  items: Items,
  room: Room,
  max_records: MaxRecords? = none,
  has_key_option: Bool = true,
  has_byte_order_mark: Bool = false,
  ending: Ending = :plain,
  separator: Separator = :comma,
  has_separator_option: Bool = true,
  key_column: KeyColumn = 1,
  is_header_quoted: Bool = false,
}

// A refusal is a run's only message, and a summary ends its last one.
pub type Outcome = refusal(Text) | summary(Text)

pub data Expected {
  exit_code: Int,
  stdout: Text,
  outcome: Outcome,
  missing_ending_warning: Text? = none,
  has_header_only_warning: Bool = false,
  resuming_lines: List<Text> = [],  // The count of old files, and the warning of a divided group.
  files: Files,
}

pub fn separator_message(character: Str) -> Text {
  advice = "give --separator to say what is between its cells (--separator , keeps commas)"
  "the header has {character} outside quotes, so {advice}"
}

pub fn missing_ending_warning(record_number: Int) -> Text {
  "safesplit: record {record_number} has no line ending, so the export may have been cut short"
}

pub const header_only_warning =
  "safesplit: the export has only a header, so it may have been cut short or not be CSV"

data Record { text: Text, key: Key, number: Int }

pub type Files = Map<Text, List<u8>>

// What the old files hold. `last_in_part` is the position of the last record in a part.
data Old { parts: List<List<Record>> = [], last_in_part: Int = 0, set_aside_count: Int = 0 }

// What a run with --resume is given.
pub data Resume { old_files: Files = Map(), announce_from: Int? = none }

pub fn Case.arguments(self) -> Text {
  key = if @has_key_option { "-k k" } else { "" }
  separator = if @format is :csv and @has_separator_option { @separator.option } else { "" }
  cap = if @max_records is some(n) { "--max-records {n}" } else { "" }
  "-f {@format} -l {@limit()} {cap} -o o {key} {separator}"
}

pub fn Case.input(self) -> Text {
  space = match @format {
    :csv => "\n\r\n"
    :json => " \r\n\t"
  }

  texts = List.filled_by(@items.size, at => {
    "{if @items[at].follows_space { space } else { "" }}{@record(at).text}"
  })

  start = match @format {
    :csv => "{@mark()}{@header()}{texts.join("")}"
    :json => "{@mark()} [{texts.join(",")}"
  }

  start + match (@format, @ending) {
    (:csv, :plain | :abrupt) => ""
    (:csv, :unclosed_quote) => "\"never closed\n"
    (:csv, :stray_text) => "\"closed\" too soon\nlost\n"
    (:json, :plain) => "]\n"
    (:json, :abrupt) => "]"
    (:json, :unclosed_quote) => if texts.is_empty() { `"never closed` } else { `,"never closed` }
    (:json, :stray_text) => "] [1]"
  }
}

fn Case.refusal(self) -> Text? {
  if @format is :csv and not @has_separator_option and @separator is not :comma {
    return separator_message(@separator.words)
  }

  if @room >= 1 { return none }
  match @format {
    :csv => "the header leaves no room for a row under --limit"
    :json => "the brackets leave no room for an element under --limit"
  }
}

pub fn Case.expected(self, resume: Resume? = none) -> Expected {
  files = resume?.old_files else Map()
  if @refusal() is some(message) {
    return Expected { exit_code: 2, stdout: "", outcome: :refusal(message), files }
  }

  records = @records()
  earlier = @read_old(files) else panic("the old files have to match")
  var new_parts = @parts(records[earlier.last_in_part..])

  // Text after a JSON array comes too late to leave a part unfinished.
  stops_early = @ending is :unclosed_quote or (@ending is :stray_text and @format is :csv)
  if resume is not none and stops_early { _ = new_parts.pop() }
  parts = earlier.parts + new_parts
  aside = records.count(record => not @fits([record]))
  exit_code = if @ending is :unclosed_quote | :stray_text { 3 } else { min(aside, 1) }
  var expected = Expected { exit_code, stdout: "", outcome: :summary(summary(parts, aside)), files }
  for at, part in parts {
    path = @part_path(at + 1)
    expected.files[path] = @file(part).bytes
    if at + 1 >= (resume?.announce_from else earlier.parts.size + 1) {
      expected.stdout.add("{path}\n")
    }
  }

  for record in records {
    if not @fits([record]) {
      expected.files[@set_aside_path(record)] = @file([record]).bytes
    }
  }

  if earlier.parts.size + earlier.set_aside_count > 0 {
    counts = summary(earlier.parts, earlier.set_aside_count)
    expected.resuming_lines.push("safesplit: resuming after {counts}")
  }

  for group in @groups(records) {
    is_in_old_part = group.any(record => earlier.parts.any(part => part.has(record)))
    first_new = group.first_where(record => new_parts.any(part => part.has(record)))
    if is_in_old_part and first_new is some(record) {
      warning = "safesplit: record {record.number} continues a group from an earlier run"
      expected.resuming_lines.push(warning)
    }
  }

  if @format is :csv and records.last() is some(last) and not last.text.ends_with("\n") {
    expected.missing_ending_warning = missing_ending_warning(records.size)
  }

  expected.has_header_only_warning = @format is :csv and records.is_empty() and exit_code == 0
  expected
}

fn summary(parts: [List<Record>], set_aside_count: Int) -> Text {
  records = parts.sum(part => part.size).with_noun("record", "records")
  "{records} in {parts.size.with_noun("part", "parts")}, {set_aside_count} set aside"
}

pub fn Case.is_accepted(self) -> Bool { @refusal() is none }

pub fn Case.matches(self, files: Files) -> Bool { @read_old(files) is not none }

// Returns none for a mismatch.
fn Case.read_old(self, files: Files) -> Old? {
  records = @records()
  var earlier = Old {}, rest = records.filter(record => @fits([record]))
  while files.get(@part_path(earlier.parts.size + 1)) is some(bytes) {
    starts = List.filled_by(rest.size, at => copy rest[..at + 1])
    found = copy try starts.first_where(start => @fits(start) and @file(start).bytes == bytes)
    earlier.last_in_part = found[found.size - 1].number
    rest.remove_range(0, found.size)
    earlier.parts.push(found)
  }

  last_set_aside = records.last_where(record => files.has(@set_aside_path(record)))?.number else 0
  last = max(earlier.last_in_part, last_set_aside)
  large = records[..last].filter(record => not @fits([record]))
  for record in large {
    if files.get(@set_aside_path(record)) != @file([record]).bytes { return none }
  }

  if files.size != earlier.parts.size + large.size { return none }
  if not @fits(rest.filter(record => record.number < last)) { return none }
  Old { ..earlier, set_aside_count: large.size }
}

// Returns files that some earlier runs might have left, though they may not have been packed as
// usual. Each part has that many records, or as many as fit.
pub fn Case.old_files(self, part_sizes: [Int], more_set_aside: Int) -> Files {
  var files: Files = Map(), rest = @records().filter(record => @fits([record])), last = 0
  for at, size in part_sizes {
    var taken = copy rest.first_items(size)
    if taken.is_empty() { break }
    while not @fits(taken) { _ = taken.pop() }
    files[@part_path(at + 1)] = @file(taken).bytes
    last = taken[taken.size - 1].number
    rest.remove_range(0, taken.size)
  }

  large = @records().filter(record => not @fits([record]))
  for record in large.first_items(large.count(each => each.number < last) + more_set_aside) {
    files[@set_aside_path(record)] = @file([record]).bytes
  }

  files
}

fn Case.part_path(self, number: Int) -> Text { "o/part-{number.zero_pad(6)}.{@format}" }

fn Case.set_aside_path(self, record: Record) -> Text {
  "o/set-aside/record-{record.number.zero_pad(6)}.{@format}"
}

fn Case.records(self) -> List<Record> { List.filled_by(@items.size, at => @record(at)) }

fn Case.limit(self) -> Int { @file([]).size + @room }

fn Case.mark(self) -> Str {
  if @has_byte_order_mark { "\u{feff}" } else { "" }
}

fn Case.header(self) -> Text {
  var names: List<Text> = ["K", "kk"]
  names.insert(@key_column, "k")
  if not @is_header_quoted { return "{names.join(@separator.text)}\n" }
  "{names.map(name => "\"{name}\"").join(@separator.text)}{@separator.text}\"a\nb\"\r\n"
}

fn Case.record(self, at: Int) -> Record {
  // Each record has its own number, and text that looks like a boundary.
  item = @items[at]
  filler = "{at}{",\n];\t".repeat(item.padding).first_bytes(item.padding)}"
  if @format is :json {
    return Record { text: element(item, filler), key: item.key, number: at + 1 }
  }

  // Only a short row has no key, and no row is too short for the first column.
  key: Key = if item.key is :missing and @key_column == 0 { :empty } else { item.key }
  var cells: List<Text> = ["\"{filler}\"", "{at}"]
  if key is :missing {
    cells.truncate(@key_column)
  } else {
    cells.insert(@key_column, if item.is_spelled_oddly { "\"{key.text()}\"" } else { key.text() })
  }

  is_abrupt = @ending is :abrupt and at == @items.size - 1
  line_ending = if is_abrupt { "" } else if item.is_spelled_oddly { "\r\n" } else { "\n" }
  Record { text: "{cells.join(@separator.text)}{line_ending}", key, number: at + 1 }
}

fn Key.text(self) -> Text {
  if self is :empty { "" } else { @name }
}

fn element(item: Item, filler: Str) -> Text {
  member = "\"{filler.replace("\n", "}").replace("\t", "\\\"")}\":[\{\"k\":0}]"
  match (item.key, item.is_spelled_oddly) {
    (:missing, false) => "\{{member}}"
    (:missing, true) => "1{"0".repeat(item.padding)}"
    (_, false) => "\{{member},\"k\":\"{item.key.text()}\"}"
    (_, true) => "\{ \"\\u006b\" : \"{item.key.text().replace("a", "\\u0061")}\" ,\n{member} }"
  }
}

fn Case.file(self, records: [Record]) -> Text {
  texts = records.map(record => record.text)
  match @format {
    :csv => "{@mark()}{@header()}{texts.join("")}"
    :json => "[{texts.join(",")}]"
  }
}

fn Case.fits(self, records: [Record]) -> Bool {
  if @max_records is some(n) and records.size > n { return false }
  @file(records).size <= @limit()
}

fn Case.groups(self, records: [Record]) -> List<List<Record>> {
  var groups = List<List<Record>>()
  for at, record in records {
    has_key = @has_key_option and record.key is not :missing
    if at == 0 or not has_key or record.key != records[at - 1].key { groups.push([]) }
    groups[groups.size - 1].push(record)
  }

  groups
}

fn Case.parts(self, records: [Record]) -> List<List<Record>> {
  var parts: List<List<Record>> = [[]]
  for whole_group in @groups(records) {
    group = whole_group.filter(record => @fits([record]))
    if not @fits(parts[parts.size - 1] + group) { parts.push([]) }
    for record in group {
      if not @fits(parts[parts.size - 1] + [record]) { parts.push([]) }
      parts[parts.size - 1].push(record)
    }
  }

  parts.filter(part => not part.is_empty())
}
