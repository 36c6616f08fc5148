// Decides which records go in which part.
//
// A group is a run of consecutive records with the same key, and a record with no key is a group by
// itself. The newest group is held apart from the rest of the open part, so that it can move to the
// next part if it outgrows this one.
import ./batch { Batch }
import ./frame { Frame }

// A finished file. `records` exists only for the claims, and says what the file holds.
pub data Part { bytes: List<u8>, record_count: Size, records: ProofOnly<List<List<u8>>> }

pub type MaxRecords = Int where it >= 1, "must be 1 or more"

pub type Packer {
  pub readonly frame: Frame,
  pub readonly limit: Size,
  pub readonly max_records: MaxRecords?,
  pub readonly key: List<u8>? = none,  // The newest group's key.

  // All of the newest group, including any records that have left in a part.
  pub readonly group: ProofOnly<List<List<u8>>> = proof_only([]),
  earlier: Batch,  // The open part's records from before the newest group.
  newest: Batch,   // The newest group's records that are still here.
}
  claim @earlier.separator == @frame.separator and @newest.separator == @frame.separator
  claim @held() == [] or @fits(@held())

  // A group loses records to a part only once it's too large for any part.
  claim @newest.records == @group or (not @fits(@group) and @group != [] and @earlier.records == [])
  claim @newest.records.size <= @group.size

// The records that were added and aren't in a part yet.
pub spec fn Packer.held(self) -> [List<u8>] { @earlier.records + @newest.records }

pub spec fn Packer.fits(self, records: [List<u8>]) -> Bool {
  @frame.file(records).size <= @limit and if @max_records is some(most) { records.size <= most }
}

// A part has at least one record, is nothing but its records in the frame, and is within the
// limits.
pub spec fn Packer.is_valid(self, part: Part) -> Bool {
  part.records.size > 0 and part.bytes == @frame.file(part.records) and @fits(part.records)
}

pub spec fn Packer.has_settings_of(self, other: Packer) -> Bool {
  @frame == other.frame and @limit == other.limit and @max_records == other.max_records
}

pub fn Packer.new(take frame: Frame, limit: Size, max_records: MaxRecords?) -> Packer {
  claim result.frame == old frame and result.limit == limit and result.max_records == max_records
  claim result.held() == [] and result.group == []

  Packer {
    earlier: Batch.new(frame.separator),
    newest: Batch.new(frame.separator),
    frame,
    limit,
    max_records,
  }
}

// Returns the size of the largest record that `add` takes.
pub fn Packer.room(self) -> Int { @frame.room(@limit) }

// Adds the next record, and returns the parts that this finishes. There are two when a group turns
// out to be too large for any part: the one before the group, and the group's first.
pub fn Packer.add(edit self, record: [u8], key: [u8]?) -> List<Part> {
  proved require @fits([record])
  claim @has_settings_of(old self) and @key == key
  claim @group == if key is not none and key == old @key { old @group + [record] } else { [record] }
  claim every part in result { @is_valid(part) }

  // No record is lost, repeated or moved.
  claim result.flat_map(part => part.records) + @held() == old @held() + [record]

  // A part is finished as soon as a record doesn't fit in it, and no sooner.
  claim result.is_empty() == @fits(old @held() + [record])

  // No cut falls among the earlier groups, since the first part takes all that is left of them.
  claim if result.size > 0 { result[0].records.size + @group.size >= old @held().size + 1 }

  // No cut falls in this record's group, unless that wouldn't fit in an empty part.
  claim if @fits(@group) { @held()[@held().size - @group.size..] == @group }

  @note_key(key)
  var parts = List<Part>()
  if not @has_room_for(record) and not @earlier.is_empty() {
    parts.push(take_part(@frame, edit @earlier))
  }

  if not @has_room_for(record) { parts.push(take_part(@frame, edit @newest)) }
  @newest.push(record)
  @group = proof_only(@group + [record])
  parts
}

// Ends the newest group, unless `key` continues it. `add` does this itself, so call it only for a
// record that is set aside.
pub fn Packer.note_key(edit self, key: [u8]?) {
  claim @has_settings_of(old self) and @key == key and @held() == old @held()
  claim @group == if key is not none and key == old @key { old @group } else { [] }

  if key is not none and key == @key { return }
  @earlier.take_all(edit @newest)
  @group = proof_only([])
  @key = key
}

// Returns the last part, or none if no record is held.
pub fn Packer.finish(edit self) -> Part? {
  claim @has_settings_of(old self) and @held() == []
  claim @key is none and @group == []
  claim if result is some(part) { @is_valid(part) and part.records == old @held() }
  claim (result is none) == (old @held() == [])

  @note_key(none)
  if @earlier.is_empty() { return none }
  take_part(@frame, edit @earlier)
}

pub fn Packer.has_room_for(self, record: [u8]) -> Bool {
  claim result == @fits(@held() + [record])

  size_before(@earlier) + size_before(@newest) + record.size <= @room() and not @has_max_records()
}

// Whether the open part can take no more records, however small they are.
pub fn Packer.has_max_records(self) -> Bool {
  @max_records is some(most) and @earlier.count + @newest.count >= most
}

// Returns how many bytes the batch takes up in front of another record.
fn size_before(waiting: Batch) -> Int {
  if waiting.is_empty() { 0 } else { waiting.bytes.size + waiting.separator.size }
}

fn take_part(frame: Frame, edit full: Batch) -> Part {
  bytes = concat([frame.opening, full.bytes, frame.closing])
  part = Part { bytes, record_count: full.count, records: full.records }
  full.clear()
  part
}
