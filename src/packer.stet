// Decides which records go in which part.
import ./batch { Batch }
import ./frame { Frame }

// A finished file. `records` exists only for the claims, and says what the file holds.
pub data Part { bytes: List<u8>, records: ProofOnly<List<List<u8>>> }

pub type Packer { pub readonly frame: Frame, pub readonly limit: Size, waiting: Batch }
  claim @waiting.separator == @frame.separator
  claim @held() == [] or @fits(@held())

// The records that were added and aren't in a part yet.
pub spec fn Packer.held(self) -> [List<u8>] { @waiting.records }

pub spec fn Packer.fits(self, records: [List<u8>]) -> Bool { @frame.file(records).size <= @limit }

// A part has at least one record, is nothing but its records in the frame, and is within the limit.
pub spec fn Packer.is_valid(self, part: Part) -> Bool {
  part.records.size > 0 and part.bytes == @frame.file(part.records) and part.bytes.size <= @limit
}

pub fn Packer.new(take frame: Frame, limit: Size) -> Packer {
  claim result.frame == old frame and result.limit == limit and result.held() == []

  Packer { waiting: Batch.new(frame.separator), frame, limit }
}

// Returns the size of the largest record that `add` takes.
pub fn Packer.room(self) -> Int { @frame.room(@limit) }

// Adds the next record, and returns the part that this finishes, if any.
pub fn Packer.add(edit self, record: [u8]) -> Part? {
  proved require @fits([record])
  claim @frame == old @frame and @limit == old @limit
  claim if result is some(part) { @is_valid(part) }

  // No record is lost, repeated or moved.
  claim (if result is some(part) { part.records } else { [] }) + @held() == old @held() + [record]

  // A part is finished as soon as a record doesn't fit in it, and no sooner.
  claim (result is none) == @fits(old @held() + [record])

  part = if @waiting.size_with(record) > @room() { @finish() } else { none }
  @waiting.push(record)
  part
}

// Returns the last part, or none if no record is held.
pub fn Packer.finish(edit self) -> Part? {
  claim @frame == old @frame and @limit == old @limit and @held() == []
  claim if result is some(part) { @is_valid(part) and part.records == old @held() }
  claim (result is none) == (old @held() == [])

  if @waiting.is_empty() { return none }
  take_part(@frame, edit @waiting)
}

fn take_part(frame: Frame, edit batch: Batch) -> Part {
  full = replace(edit batch, Batch.new(frame.separator))
  Part { bytes: concat([frame.opening, full.bytes, frame.closing]), records: full.records }
}
