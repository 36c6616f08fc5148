// A run of whole records, kept in one buffer so that a small record costs no allocation.

// `records` exists only for the claims, and says where each record in `bytes` begins and ends.
pub type Batch {
  pub readonly separator: List<u8>,
  pub readonly bytes: List<u8> = [],
  pub readonly count: Size = 0,
  pub readonly records: ProofOnly<List<List<u8>>> = proof_only([]),
}
  claim @bytes == @records.join(@separator) and @count == @records.size

pub fn Batch.new(separator: [u8]) -> Batch {
  claim result.separator == separator and result.records == []

  Batch { separator }
}

pub fn Batch.is_empty(self) -> Bool { @count == 0 }

pub fn Batch.push(edit self, record: [u8]) {
  claim @records == old @records + [record] and @separator == old @separator

  if not @is_empty() { @bytes.extend(@separator) }
  @bytes.extend(record)
  @count += 1
  @records = proof_only(@records + [record])
}

// Moves all of `other`'s records to the end of this batch.
pub fn Batch.take_all(edit self, edit other: Batch) {
  proved require other.separator == @separator
  claim @records == old @records + old other.records and other.records == []
  claim @separator == old @separator and other.separator == old other.separator

  if not @is_empty() and not other.is_empty() { @bytes.extend(@separator) }
  @bytes.extend(other.bytes)
  @count += other.count
  @records = proof_only(@records + other.records)
  other.clear()
}

pub fn Batch.clear(edit self) {
  claim @records == [] and @separator == old @separator

  @bytes.clear()
  @count = 0
  @records = proof_only([])
}
