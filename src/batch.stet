// A run of whole records, kept in one buffer so that a small record costs no allocation.

// `records` exists only for the claims, and says where each record in `bytes` begins and ends.
pub type Batch {
  pub readonly separator: List<u8>,
  pub readonly bytes: List<u8> = [],
  pub readonly count: Size = 0,
  pub readonly records: ProofOnly<List<List<u8>>> = proof_only([]),
}
  claim @bytes == @records.join(@separator) and @count == @records.size

pub fn Batch.new(separator: [u8]) -> Batch {
  claim result.separator == separator and result.records == []

  Batch { separator }
}

pub fn Batch.is_empty(self) -> Bool { @count == 0 }

// Returns the size that `bytes` would have after `push(record)`.
pub fn Batch.size_with(self, record: [u8]) -> Int {
  claim result == (@records + [record]).join(@separator).size

  if @is_empty() { record.size } else { @bytes.size + @separator.size + record.size }
}

pub fn Batch.push(edit self, record: [u8]) {
  claim @records == old @records + [record] and @separator == old @separator

  if not @is_empty() { @bytes.extend(@separator) }
  @bytes.extend(record)
  @count += 1
  @records = proof_only(@records + [record])
}
