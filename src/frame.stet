// The text that makes a run of records into a file that is valid alone.

pub data Frame { opening: List<u8>, separator: List<u8>, closing: List<u8> }

// A CSV row carries its own line ending, so nothing goes between or after the rows.
pub fn Frame.for_csv(header: [u8]) -> Frame {
  claim result.opening == header and result.separator.is_empty() and result.closing.is_empty()

  Frame { opening: header, separator: [], closing: [] }
}

// There is no whitespace, which could push out a record that would otherwise fit.
pub fn Frame.for_json() -> Frame { Frame { opening: ['['], separator: [','], closing: [']'] } }

// The bytes of the file that holds these records.
pub spec fn Frame.file(self, records: [List<u8>]) -> [u8] {
  @opening + records.join(@separator) + @closing
}

// Returns the size of the largest record that fits in a file of `limit` bytes. It's negative if
// the frame itself doesn't fit.
pub fn Frame.room(self, limit: Size) -> Int {
  claim every record: List<u8> { (record.size <= result) == (@file([record]).size <= limit) }

  limit - @opening.size - @closing.size
}

expect Frame.for_json().room(10) == 8
expect Frame.for_csv("id,name\n").room(5) == -3
