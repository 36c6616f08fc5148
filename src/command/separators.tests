// A CSV header is refused if it calls for --separator, or is Excel's sep= line.
import server/scenarios { CommandResult, run_command }
import ../model
import ./helpers {
  PieceSize, failure, has_created_nothing, parts, run_in_pieces, split_rows, widened, with_tool,
}

fn separator_refusal(character: Str) -> CommandResult {
  failure(2, model.separator_message(character))
}

// A header's cell, and the separator that comes before it unless it's the first.
data HeaderCell { separator: model.Separator, contents: List<model.Separator>, style: CellStyle }

type CellStyle = bare | bare_with_quote | quoted | quoted_with_line_break
type HeaderCells = List<HeaderCell> where 1 <= it.size <= 5

// Returns the header, and the separators in it that are outside its quoted cells.
fn write_header(cells: [HeaderCell]) -> (Text, List<model.Separator>) {
  var header = "", outside = List<model.Separator>()
  for at, cell in cells {
    if at > 0 {
      header.add(cell.separator.text)
      outside.push(cell.separator)
    }

    if cell.style is :bare | :bare_with_quote { outside.extend(cell.contents) }
    contents = cell.contents.map(each => each.text).join("")
    header.add(match cell.style {
      :bare => "a{contents}b"
      :bare_with_quote => "5\"{contents}b"
      :quoted => "\"{contents}\""
      :quoted_with_line_break => "\"\"\"\r\n{contents}\"\"\""
    })
  }

  (header, outside)
}

fn sep_line_refusal() -> CommandResult {
  failure(2, "the export begins with a sep= line, so remove that line")
}

data SepLine {
  capitals: [Bool; 3],
  character: Ascii,
  is_quoted: Bool,
  has_byte_order_mark: Bool,
  follows_blank_line: Bool,
  ending: LineEnding,
}

table LineEnding | text: Str {
  lf             | "\n"
  cr_lf          | "\r\n"
  end_of_input   | ""
}

// Returns an export that has this line for its header.
fn SepLine.export(self) -> List<u8> {
  word = List.filled_by(3, at => if @capitals[at] { "SEP"[at] } else { "sep"[at] })
  bare = concat([word, "=", [@character]])
  needs_quotes = @is_quoted or @character is '\r' | '\n'
  concat([
    if @has_byte_order_mark { "\u{feff}" } else { "" },
    if @follows_blank_line { "\r\n" } else { "" },
    if needs_quotes { concat(["\"", bare.replace("\"", "\"\""), "\""]) } else { bare },
    @ending.text,
    if @ending is :end_of_input { "" } else { "id,v\n1,a\n" },
  ])
}

type SmallLimit = Int where 1 <= it <= 30

test "a semicolon export is refused, unless --separator says what it is" with scenarios {
  with_tool(() => {
    input = "id;address\n1;\"1 Main St\nTown\"\n2;\"2 High St\nCity\"\n"
    expect split_rows("--limit 45", input) == separator_refusal("a semicolon (;)")
    expect has_created_nothing()
    expect parts(split_rows("--limit 45 --separator ';'", input).stdout)
      == ["id;address\n1;\"1 Main St\nTown\"\n", "id;address\n2;\"2 High St\nCity\"\n"]
  })
}

test "another separator is named after a closing quote, and ahead of a bad --key or --limit"
    with scenarios {
  with_tool(() => {
    expect split_rows("-l {each(5, 100)}", "\"id\";\"address\"\r\n\"1\";\"Main St\"\r\n")
      == separator_refusal("a semicolon (;)")
    expect split_rows("-l 100 -k id", "id\tprice, net\n1\t\"a\nb\"\n") == separator_refusal("a tab")
    expect split_rows("-l 100", "a|b;c") == separator_refusal("a vertical bar (|)")
  })
}

test "another separator is data with --separator, in quotes, or after the header" with scenarios {
  with_tool(() => {
    expect parts(split_rows("-l 15 --separator ,", "id,a|b\n1,x\n2,y\n3,z\n").stdout)
      == ["id,a|b\n1,x\n2,y\n", "id,a|b\n3,z\n"]
    expect parts(run_command("-f csv -l 21 -o p", "id,\"a;b\"\n1,x;y\n2,5\" pipe\n").stdout)
      == ["id,\"a;b\"\n1,x;y\n", "id,\"a;b\"\n2,5\" pipe\n"]
  })
}

test "without --separator, an export is split only if its header has no other outside quotes" (
  cells: HeaderCells,
  piece_size: PieceSize,
) with scenarios {
  set_time_limit(120s)
  with_tool(() => {
    (header, outside) = write_header(cells)
    input = "{header}\n1;2\t3|4\n"
    result = run_in_pieces("-f csv -l 1MB -o o", input, piece_size)
    if outside.first_where(each => each is not :comma) is some(first) {
      expect result == separator_refusal(first.words) and has_created_nothing()
    } else {
      expect result.exit_code == 0 and parts(result.stdout) == [input]
    }
  })
}

test "other damage exits with 3, even beside another separator" with scenarios {
  with_tool(() => {
    for input in [
      "\"a\"x;b\n",
      "\"a\"\r;b\n",
      "a;b,\"c\"x\n",
      "a;b,\"c\n",
      "a;b\r1;2\r",
      "\"a\";\"b\"\r1;2\r",
      "a;b\0\n",
      "\"a\";\"b\0\"\n",
      "a,b\n\"1\";\"2\"\n",
    ] {
      expect split_rows("-l 99", input).exit_code == 3
    }

    expect split_rows("-l 99 -s ,", "\"a\";\"b\"\n").exit_code == 3

    // In UTF-16, this letter's bytes are a quote and a tab.
    expect split_rows("-l 99", widened("\"\u{922}\"\n", 2, each(false, true))).exit_code == 3
  })
}

test "Excel's sep= line is refused, ahead of the separator and --key" with scenarios {
  with_tool(() => {
    (options, input) = each(
      ("--limit 30", "sep=,\nid,v\n1,aaaaaaaaaaaaaaaaa\n2,bbbbbbbbbbbbbbbbbbb\n"),
      ("--limit 100 --separator ';'", "\u{feff}\"SEP=;\"\r\nid;v\r\n1;a\r\n"),
      ("--limit 100 --key id", "sep=;\nid;v\n1;a\n"),
    )

    expect split_rows(options, input) == sep_line_refusal()
    expect has_created_nothing()
  })
}

test "no export with a sep= line for its header is split, whatever the options" (
  line: SepLine,
  separator: model.Separator?,
  limit: SmallLimit,
  has_key: Bool,
  piece_size: PieceSize,
) with scenarios {
  set_time_limit(120s)
  with_tool(() => {
    options = "-l {limit} {separator?.option else ""} {if has_key { "-k id" } else { "" }}"
    expect run_in_pieces("-f csv -o o {options}", line.export(), piece_size) == sep_line_refusal()
    expect has_created_nothing()
  })
}

test "a sep= line is refused with every ASCII character, even under the smallest limit"
    with scenarios {
  set_time_limit(120s)
  with_tool(() => {
    line = SepLine {
      capitals: [true, false, false],
      character: Ascii(each(0..128)),
      is_quoted: each(false, true),
      has_byte_order_mark: true,
      follows_blank_line: false,
      ending: :cr_lf,
    }

    expect run_in_pieces("-f csv -o o -l {each(1, 99)}", line.export(), 1) == sep_line_refusal()
  })
}

test "a header with more or less than a sep= line is split, and so is a row that is one"
    with scenarios {
  with_tool(() => {
    expect parts(split_rows("--limit 13", "sep=,v\n1,a\nsep=,\n").stdout)
      == ["sep=,v\n1,a\n", "sep=,v\nsep=,\n"]

    header = each("sep=", "\"sep=\"", "sep=,,", "sep=é", " sep=,", "sep:,", "\"sep=\",", "sep=\"\"")
    input = "{header}{each("\n", "\r\n")}1\n"
    expect parts(run_command("-f csv -l 99 -o p", input).stdout) == [input]
  })
}

test "a line with quotes around just the character is read as any other header" with scenarios {
  with_tool(() => {
    expect split_rows("--limit 99", "sep=\";\"\nid;v\n1;a\n")
      == separator_refusal("a semicolon (;)")
    result = split_rows("--limit 99", "sep=\",\"\nid,v\n1,a\n")
    expect result.exit_code == 3 and result.stdout == ""
    expect result.stderr.contains("the input ends inside a quoted cell")
  })
}
