// Excel's way of naming a CSV file's separator, in a line such as `sep=;` above the real header.

// The longest one is `"sep="""` and a CR LF.
pub const max_size = 10

// `row` is as it was read, with its quotes and any line ending.
pub fn is_sep_line(row: [u8]) -> Bool {
  if row.size > max_size { return false }
  line = row.strip_suffix("\r\n") else row.strip_suffix("\n") else row
  is_quoted = line is ['"', _, .., '"']
  if is_quoted {
    names_separator(line[1..line.size - 1].replace(`""`, `"`))
  } else {
    names_separator(line)
  }
}

fn names_separator(text: [u8]) -> Bool {
  text.size == 5 and text[..4].equals_no_case_ascii("sep=") and text.is_ascii()
}
