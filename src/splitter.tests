// Compares the splitter, on both formats, with a slow model that sees the whole export at once.
import system { FakeDisk, FakeStdin, FakeStdout }
import ./csv_scanner { CsvScanner }
import ./export
import ./frame { Frame }
import ./json_scanner { JsonScanner }
import ./options { Format }
import ./output { Output }

with Fs, Disk, FileInfo, FileControl = FakeDisk.new(), Stdin = FakeStdin.new("")
with Stdout = FakeStdout.new()

// With so few keys, neighbors often share one.
type Key = a | b | missing
type Padding = Int where 0 <= it <= 40
type Limit = Int where 5 <= it <= 120
data Item { key: Key, padding: Padding, is_spelled_oddly: Bool }
data Line { text: Text, key: Key }

// Each record has its own number, and text that looks like a boundary.
fn written(format: Format, number: Int, item: Item) -> Text {
  padding = ",\n]".repeat(item.padding).first_bytes(item.padding) + ""
  key = match (format, item.key, item.is_spelled_oddly) {
    (_, :missing, _) => ""
    (:csv, _, false) => ",{item.key}"
    (:csv, _, true) => ",\"{item.key}\"\r"
    (:json, _, false) => ",\"k\":\"{item.key}\""
    (:json, _, true) => ", \"k\" : \"\\u00{Int(item.key.name[0]).hex(2)}\""
  }

  match format {
    :csv => "\"{number}{padding}\"{key}\n"
    :json => "\{\"{number}\":\"{padding.replace("\n", "}")}\"{key}}"
  }
}

fn file_of(format: Format, lines: [Line]) -> Text {
  texts = lines.map(line => line.text)
  match format {
    :csv => "v,k\n{texts.join("")}"
    :json => "[{texts.join(",")}]"
  }
}

fn groups_of(lines: [Line]) -> List<List<Line>> {
  var groups = List<List<Line>>()
  for at, line in lines {
    if at == 0 or line.key is :missing or line.key != lines[at - 1].key { groups.push([]) }
    groups[groups.size - 1].push(line)
  }

  groups
}

fn model_parts(format: Format, lines: [Line], limit: Int) -> List<Text> {
  var parts: List<List<Line>> = [[]]
  for whole_group in groups_of(lines) {
    group = whole_group.filter(line => file_of(format, [line]).size <= limit)
    if file_of(format, parts[parts.size - 1] + group).size > limit { parts.push([]) }
    for line in group {
      if file_of(format, parts[parts.size - 1] + [line]).size > limit { parts.push([]) }
      parts[parts.size - 1].push(line)
    }
  }

  parts.filter(part => not part.is_empty()).map(part => file_of(format, part))
}

fn split_file(format: Format, limit: Size) {
  match format {
    :csv => {
      var rows = export.open("in", CsvScanner.new(',', limit))
      expect rows.next(limit) == :fits
      rows.scanner.set_key_column(1)
      var splitter = Splitter.new(Output.open("o", "txt"), Frame.for_csv(rows.record), limit, true)
      splitter.split(edit rows)
    }
    :json => {
      var elements = export.open("in", JsonScanner.new("k", limit))
      var splitter = Splitter.new(Output.open("o", "txt"), Frame.for_json(), limit, true)
      splitter.split(edit elements)
    }
  }
}

test "writes just the files that the model does" (format: Format, items: List<Item>, limit: Limit) {
  set_time_limit(120s)
  lines = List.filled_by(items.size, at => Line {
    text: written(format, at, items[at]),
    key: items[at].key,
  })

  var expected = Map<Text, List<u8>>(), announced = ""
  expected["in"] = file_of(format, lines).bytes
  for at, part in model_parts(format, lines, limit) {
    path = "o/part-{(at + 1).zero_pad(6)}.txt"
    expected[path] = part.bytes
    announced.add("{path}\n")
  }

  for at, line in lines {
    alone = file_of(format, [line])
    if alone.size > limit {
      expected["o/set-aside/record-{(at + 1).zero_pad(6)}.txt"] = alone.bytes
    }
  }

  Fs.files["in"] = file_of(format, lines).bytes
  split_file(format, limit)
  expect Fs.files == expected and Stdout.out == announced.bytes
}
