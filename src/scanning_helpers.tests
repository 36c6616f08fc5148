import ./scanning { Scanner }

pub data Record { text: List<u8>, key: List<u8>? }

pub fn record(text: Str, key: Str? = none) -> Record {
  Record { text: text.bytes, key: key.map(name => copy name.bytes) }
}

// Gives the input to the scanner in pieces of at most `piece_size` bytes.
pub fn scan_all<S: Scanner>(edit scanner: S, input: [u8], piece_size: Size) -> List<Record> {
  var records = List<Record>(), text = List<u8>(), at = 0
  while at < input.size {
    piece = input[at..].first_items(piece_size)
    scanned = scanner.scan(piece)
    text.extend(piece[scanned.from..scanned.to])
    at += scanned.to
    if scanned.outcome is :record { records.push(Record { text, key: scanner.key() }) }
    if scanned.outcome is not :unfinished { text.clear() }
  }

  if scanner.end() { records.push(Record { text, key: scanner.key() }) }
  records
}
