// A slow model of a whole run, which main.tests compares the command with. It starts from the
// records, so it never has to find them, and it shares no code with the program.

pub type Format = csv | json

// With so few keys, neighbors often share one.
pub type Key = a | b | empty | missing
pub type Padding = Int where 0 <= it <= 40

pub data Item {
  key: Key,
  padding: Padding,
  is_spelled_oddly: Bool = false,
  follows_space: Bool = false,
}

pub type Items = List<Item> where it.size <= 24

// The limit, less the header or the brackets.
pub type Room = Int where -1 <= it <= 150

pub table Separator | text: Str | option: Str | words: Str {
  comma             | ","       | "-s ,"      | "a comma"
  semicolon         | ";"       | "-s ';'"    | "a semicolon (;)"
  tab               | "\t"      | "-s tab"    | "a tab"
  bar               | "|"       | "-s '|'"    | "a vertical bar (|)"
}

// How many columns come before the key's.
pub type KeyColumn = Int where 0 <= it <= 2

// What follows the last record. `abrupt` leaves out the final line ending.
pub type Ending = plain | abrupt | unclosed_quote | stray_text

pub data Case {
  format: Format,
  items: Items,
  room: Room,
  has_key_option: Bool = true,
  has_byte_order_mark: Bool = false,
  ending: Ending = :plain,
  separator: Separator = :comma,
  has_separator_option: Bool = true,
  key_column: KeyColumn = 1,
  is_header_quoted: Bool = false,
}

pub data Expected {
  exit_code: Int,
  stdout: Text,
  summary: Text,
  cut_short_warnings: List<Text> = [],
  files: Map<Text, List<u8>>,
}

pub fn separator_message(character: Str) -> Text {
  advice = "give --separator to say what is between its cells (--separator , keeps commas)"
  "the header has {character} outside quotes, so {advice}"
}

pub fn cut_short_warning(record_number: Int) -> Text {
  "safesplit: record {record_number} has no line ending, so the export may have been cut short"
}

data Record { text: Text, key: Key }

pub fn Case.arguments(self) -> Text {
  key = if @has_key_option { "-k k" } else { "" }
  separator = if @format is :csv and @has_separator_option { @separator.option } else { "" }
  "-f {@format} -l {@limit()} -o o {key} {separator}"
}

pub fn Case.input(self) -> Text {
  space = match @format {
    :csv => "\n\r\n"
    :json => " \r\n\t"
  }

  texts = List.filled_by(@items.size, at => {
    "{if @items[at].follows_space { space } else { "" }}{@record(at).text}"
  })

  start = match @format {
    :csv => "{@mark()}{@header()}{texts.join("")}"
    :json => "{@mark()} [{texts.join(",")}"
  }

  start + match (@format, @ending) {
    (:csv, :plain | :abrupt) => ""
    (:csv, :unclosed_quote) => "\"never closed\n"
    (:csv, :stray_text) => "\"closed\" too soon\nlost\n"
    (:json, :plain) => "]\n"
    (:json, :abrupt) => "]"
    (:json, :unclosed_quote) => if texts.is_empty() { `"never closed` } else { `,"never closed` }
    (:json, :stray_text) => "] [1]"
  }
}

pub fn Case.expected(self) -> Expected {
  var expected = Expected { exit_code: 2, stdout: "", summary: "under --limit", files: Map() }
  if @format is :csv and not @has_separator_option and @separator is not :comma {
    return Expected { ..expected, summary: separator_message(@separator.words) }
  }

  if @room < 1 { return expected }

  records = List.filled_by(@items.size, at => @record(at))
  parts = @parts(records)
  for at, part in parts {
    path = "o/part-{(at + 1).zero_pad(6)}.{@format}"
    expected.files[path] = @file(part).bytes
    expected.stdout.add("{path}\n")
  }

  for at, record in records {
    path = "o/set-aside/record-{(at + 1).zero_pad(6)}.{@format}"
    if not @fits([record]) { expected.files[path] = @file([record]).bytes }
  }

  if @format is :csv and records.last() is some(last) and not last.text.ends_with("\n") {
    expected.cut_short_warnings.push(cut_short_warning(records.size))
  }

  aside = records.count(record => not @fits([record]))
  kept = (records.size - aside).with_noun("record", "records")
  expected.summary = "{kept} in {parts.size.with_noun("part", "parts")}, {aside} set aside"
  expected.exit_code = if @ending is :unclosed_quote | :stray_text { 3 } else { min(aside, 1) }
  expected
}

fn Case.limit(self) -> Int { @file([]).size + @room }

fn Case.mark(self) -> Str {
  if @has_byte_order_mark { "\u{feff}" } else { "" }
}

fn Case.header(self) -> Text {
  var names: List<Text> = ["K", "kk"]
  names.insert(@key_column, "k")
  if not @is_header_quoted { return "{names.join(@separator.text)}\n" }
  "{names.map(name => "\"{name}\"").join(@separator.text)}{@separator.text}\"a\nb\"\r\n"
}

fn Case.record(self, at: Int) -> Record {
  // Each record has its own number, and text that looks like a boundary.
  item = @items[at]
  filler = "{at}{",\n];\t".repeat(item.padding).first_bytes(item.padding)}"
  if @format is :json { return Record { text: element(item, filler), key: item.key } }

  // Only a short row has no key, and no row is too short for the first column.
  key: Key = if item.key is :missing and @key_column == 0 { :empty } else { item.key }
  var cells: List<Text> = ["\"{filler}\"", "{at}"]
  if key is :missing {
    cells.truncate(@key_column)
  } else {
    cells.insert(@key_column, if item.is_spelled_oddly { "\"{key.text()}\"" } else { key.text() })
  }

  is_abrupt = @ending is :abrupt and at == @items.size - 1
  line_ending = if is_abrupt { "" } else if item.is_spelled_oddly { "\r\n" } else { "\n" }
  Record { text: "{cells.join(@separator.text)}{line_ending}", key }
}

fn Key.text(self) -> Text {
  if self is :empty { "" } else { @name }
}

fn element(item: Item, filler: Str) -> Text {
  member = "\"{filler.replace("\n", "}").replace("\t", "\\\"")}\":[\{\"k\":0}]"
  match (item.key, item.is_spelled_oddly) {
    (:missing, false) => "\{{member}}"
    (:missing, true) => "1{"0".repeat(item.padding)}"
    (_, false) => "\{{member},\"k\":\"{item.key.text()}\"}"
    (_, true) => "\{ \"\\u006b\" : \"{item.key.text().replace("a", "\\u0061")}\" ,\n{member} }"
  }
}

fn Case.file(self, records: [Record]) -> Text {
  texts = records.map(record => record.text)
  match @format {
    :csv => "{@mark()}{@header()}{texts.join("")}"
    :json => "[{texts.join(",")}]"
  }
}

fn Case.fits(self, records: [Record]) -> Bool { @file(records).size <= @limit() }

fn Case.groups(self, records: [Record]) -> List<List<Record>> {
  var groups = List<List<Record>>()
  for at, record in records {
    has_key = @has_key_option and record.key is not :missing
    if at == 0 or not has_key or record.key != records[at - 1].key { groups.push([]) }
    groups[groups.size - 1].push(record)
  }

  groups
}

fn Case.parts(self, records: [Record]) -> List<List<Record>> {
  var parts: List<List<Record>> = [[]]
  for whole_group in @groups(records) {
    group = whole_group.filter(record => @fits([record]))
    if not @fits(parts[parts.size - 1] + group) { parts.push([]) }
    for record in group {
      if not @fits(parts[parts.size - 1] + [record]) { parts.push([]) }
      parts[parts.size - 1].push(record)
    }
  }

  parts.filter(part => not part.is_empty())
}
