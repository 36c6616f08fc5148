// Follows the group that the last old part ends with, to find out whether it goes on in a new part.
import ./messages { say }

pub type OldGroup =
  | open(key: List<u8>)             // Any records since have had its key, and were set aside.
  | continued(record_number: Size)  // That's its first record for a new part.
  | closed

pub fn OldGroup.of(key: [u8]?) -> OldGroup {
  if key is some(bytes) { :open(bytes) } else { :closed }
}

pub fn OldGroup.note_record(edit self, number: Size, key: [u8]?, is_set_aside: Bool) {
  :open(group_key) = self else return
  if key != group_key { self = :closed } else if not is_set_aside { self = :continued(number) }
}

// Call this before a new part is saved. Until then, a run that stops hasn't divided the group.
pub fn OldGroup.warn_if_continued(edit self) {
  :continued(number) = self else return
  self = :closed
  say("record {number} continues a group from an earlier run")
}
