# Notes

## Rules that must always hold
1. No part is larger than my limit, counting its header and closing text. With `--max-records N`, no
   part that's saved or announced has more than N records.
2. Every record appears exactly once, whole and unchanged, in a part or among those set aside, and the
   parts keep the export's order. When a resumed run finishes, that holds of the whole folder.
3. A record is set aside only if it wouldn't fit in a part by itself.
4. An order stays with its items: a group is divided only if it wouldn't fit in an empty part, or if
   an old part already ends in the middle of it, and then I'm told.
5. Each part is valid alone: CSV under the export's header, or one JSON array.
6. I hear of a part as soon as it's finished, and never before all of it is on the disk. It's
   announced as exactly one line, which is its path.
7. A run never overwrites or changes my files, including those of an earlier run.
8. A run never looks like a success if it left records out. If my export's last record is saved
   without its line ending, I'm told.
9. No export is ever split whose header is a `sep=` line or, unless I give `--separator`, has a
   semicolon, a tab or `|` outside quotes.
10. If every run had `--resume` and the same export and options, then however they were stopped or
    killed, the finished parts and set-aside files are those of one unbroken run.
11. If the old files don't match my export, nothing is saved or announced.
12. If my input file's size or modification time changes before its end is read, the run fails, and
    nothing read after that is saved.
13. A run never carries on in a folder that has replaced its own.

## Other rules
The input
- An input with no header or no array is damaged.
- Its end is read once the run asks for more and finds none. Until then a change to the file stops the
  run, even if all the bytes were already in memory, or a script had read the first lines of `< FILE`.
- If the file is renamed or removed, or another is renamed over it, the run goes on with the one that
  it opened.
- A CSV export's last part is saved after the end is read. A JSON array's is saved and announced at
  its closing bracket, even with `--resume` and even if damage follows.

Parts
- A limit that leaves no room after the header or the brackets is refused, and so is a `--max-records`
  above 2^63 - 1.
- An export with no records makes no parts, and an empty JSON array gets no warning.
- `--max-records` takes a whole number, and counts records and not lines. The header, a blank line
  that's dropped and a record that's set aside don't count.
- A part that is exactly full, of bytes or of records, waits for the next record that isn't set
  aside, or the end of the run.
- Numbers in file names have six digits, and more after 999,999.
- Each record that is set aside has a file of its own, with the header or the brackets. It's named
  by the record's position in the export, which counts from 1 and leaves out the header.

Groups
- A group that would take a part past either limit moves whole to the next, so a part may end short.
  One that is too large for any part starts a new part, and later groups may share its last one.
- A record that is set aside ends the group before it only if its key is different. The rest of its
  own group goes into the parts, and stays together if it fits in one.
- A record with no key, such as a short row, is a group by itself. The first that goes in a part
  gets a warning.

The folder
- An `--out` that can't be created, locked or written is refused with exit code 2 before the first
  record is read. If a full or failing disk is the cause, the exit code is 4.
- A folder has an earlier run's output if its set-aside/ isn't empty, or if a name in it is `part-`
  and six or more digits, with any extension.
- A run checks that `--out` still leads to its own folder before it saves or announces a file, after
  matching old files, and at its end. So one that is waiting for input doesn't stop until then.
- A folder that has gone is reported in place of any mismatch or failed write. The open part isn't
  saved, even in a folder that was only renamed.

Stopping early
- A partly read record is left out. Without `--resume`, the last group may be incomplete.
- If a record can't be set aside, the ones before it still get their part, unless `--resume` is
  given. If a part can't be saved, nothing more is. Either way, the last message counts what was saved.
- If standard output fails, or stays full for five seconds after a signal, the run stops. Without
  `--resume`, it first saves the records that it holds. Standard error names each part that was saved
  but not announced, and that includes the old ones that `--announce-from` asks for.
- A run that is killed may leave a hidden, unfinished file in the folder. Later runs ignore it.

Resuming
- An old part holds the export's next records that fit in a part, and at least one. It needn't be
  full, but has to be within `--limit`. One that goes on after `--max-records` matching records is a
  mismatch at once, whatever comes next in the export.
- The old set-aside files are exactly those that this run would write, as far as the last record
  that any old file holds. The records between the last old part and the last old set-aside record
  have to fit in one part, or else the next part counts as missing.
- Earlier output under a name that this run wouldn't give is a mismatch, such as a part in the other
  format, part-000001.csv.gz or any other file in set-aside/. So is an old file that can't be read.
- A mismatch, or an export that ends too soon, is reported with a file's name. The summary and the
  exit code cover old and new files together, and old parts are announced before new ones.
- The names are checked first, and then the records in the export's order. The first problem decides
  the exit code, and a record with damage in it counts as damage and not as a mismatch.
- Matching ends at the last record that an old file holds, and doesn't wait for the next. A run that
  stops before then gives no counts, and says that nothing new was saved.
- The warnings for a missing line ending and a missing key are given for old records too. The line
  that says where a record was set aside isn't repeated.
- The warning that a group continues comes just before the first new part is saved, so a run that
  stops sooner doesn't give it.

CSV
- Rows end in LF or CR LF, and keep their endings. They may have more or fewer cells than the header.
- Blank lines aren't records, and are dropped, unless they follow a header with just one column.
- The warning for a last record with no line feed gives its position, and comes once it has been
  read, before the summary. A partly read row that is left out gets none, and a header alone gets only
  its own warning.
- A quote is special only at the start of a cell, so `5" pipe` is data. Text after a closing quote is
  damage, unless it's a separator that gets the header refused.
- A header with a NUL byte, or a lone CR outside quotes, is damaged.
- Any `--separator` turns off the check for another one. Without it, a header that has one is refused
  even if it has commas too. The refusal names the first such character, and comes instead of any
  complaint about `--key`.
- Other damage in the header comes ahead of that refusal, and exits with 3. But once a quote may belong
  to the other separator, as in `a;"b` or `"a";b`, the rest of that line is checked only for a NUL or a
  lone CR.
- A header that is too large for the limit isn't read to its end, so it may be refused for its size
  before another separator or damage is seen.
- A `sep=` line is just `sep=` and one ASCII character, in any letter case, bare or all in quotes. It's
  refused as such with or without `--separator`, however small the limit is, and even after blank lines.
- `--key` has to name exactly one column, in the export's own encoding. Keys are compared byte for
  byte, once their quoting is undone, and an empty cell is a key too.
- Any encoding that extends ASCII passes through, within README.md's limit for Shift JIS. A UTF-8
  byte-order mark is repeated in each part.

JSON
- The input has to be one array of strict JSON in UTF-8. A byte-order mark is dropped.
- An element keeps its own spelling and whitespace.
- The key is a member of the element itself, and not a path. If it's repeated, the last one counts.
- Keys are compared by value, so `1` and `1.0` match, and `1` and `"1"` don't. `null` is a key like
  any other.
- A key that is written in more bytes than the limit, or in 1 GiB or more, matches nothing. Nor does
  one whose name is written in more bytes than the limit. So its record ends the group before it.
