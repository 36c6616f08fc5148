# Notes

## Rules that must always hold
1. No part is larger than my limit, counting its header and closing text.
2. Every record appears exactly once, whole and unchanged, in a part or among those set aside. The
   parts keep the export's order.
3. A record is set aside only if it wouldn't fit in a part by itself.
4. An order stays with its items: a group is divided only if it wouldn't fit in an empty part.
5. Each part is valid alone: CSV under the export's header, or one JSON array.
6. I hear of a part as soon as it's finished, and never before all of it is on the disk.
7. A run never overwrites my files, and never looks like a success if it left records out.
8. Unless I give `--separator`, no export whose header has a semicolon, a tab or `|` outside quotes
   is ever split.
9. If my export's last record is saved without its line ending, I'm told.
10. Each part is announced as exactly one line, which is its path.

## Other rules
Parts
- A group that is too large for any part starts a new part, and later groups may share its last one.
- A part that is exactly full waits for the next record or the end of the run.
- Setting a record aside doesn't stop the run, but makes it exit with 1, so that a script which
  uploads the parts can't miss that some records aren't in them.
- A record that is set aside leaves its group behind. The rest of the group goes into the parts, and
  stays together if it fits in one. The exception is a JSON record whose key, or the key's name, is
  spelled in more bytes than the limit: it counts as keyless, and so ends the group.
- A record that is set aside ends the group before it only if its key is different.
- A record with no key, such as a short row, is a group by itself. The first that goes in a part
  gets a warning.
- Each record that is set aside has a file of its own, with the header or the brackets. It's named
  by the record's position in the export, which counts from 1 and leaves out the header.
- A limit that leaves no room after the header or the brackets is refused.
- An export with no records makes no parts. An input with no header or no array is damaged.
- Damage stops the run, since nobody can tell where the next record starts after broken quoting or
  broken JSON. The whole records that came before it are saved.
- After damage or a signal, a partly read record is left out, and the last group may be incomplete.
- An `--out` that can't be created, locked or written is refused with exit code 2 before the first
  record is read. If a full or failing disk is the cause, the exit code is 4.
- A folder has an earlier run's output if its set-aside/ isn't empty, or if a name in it is `part-`
  and six or more digits, with any extension.
- A file that takes the name of a part or a set-aside record during the run is kept, and the run
  stops with exit code 4.
- If a record can't be set aside, the ones before it still get their part. If a part can't be
  saved, nothing more is. Either way, the last message counts what was saved.
- If standard output fails, or stays full for five seconds after a signal, the run saves the records
  that it holds and stops. Standard error names each part that was saved but not announced.
- A run that is killed may leave a hidden, unfinished file in the folder. Later runs ignore it.
- Numbers in file names have six digits, and more after 999,999.

CSV
- Rows end in LF or CR LF, and keep their endings. The last row may have none.
- The warning for a last record with no line feed gives its position, and comes once it has been
  read, even if the run then fails. A header alone or a partly read row that is left out gets none.
- A quote is special only at the start of a cell, so `5" pipe` is data. Text after a closing quote is
  damage, unless it's a separator that gets the header refused.
- The refusal for a missing `--separator` names the first such character, and comes instead of any
  complaint about `--key`. Other damage in the header comes ahead of it, and exits with 3. But once a
  quote may belong to the other separator, as in `a;"b` or `"a";b`, the rest of that line is checked
  only for a NUL or a lone CR.
- A header that is too large for the limit isn't read to its end, so it may be refused for its size
  before another separator or damage is seen.
- A lone CR outside quotes is data in a row, and damage in the header.
- Blank lines aren't records, and are dropped, unless they follow a header with just one column.
- Rows may have more or fewer cells than the header.
- Keys are compared byte for byte, once their quoting is undone. An empty cell is a key too.
- `--key` has to name exactly one column, in the export's own encoding.
- Any encoding that extends ASCII passes through. A UTF-8 byte-order mark is repeated in each part,
  and a UTF-16 one is refused. So is a header with a NUL byte, which is how UTF-16 usually shows
  without one.

JSON
- The input has to be one array of strict JSON in UTF-8. A byte-order mark is dropped.
- An element keeps its own spelling and whitespace. A part adds only brackets and commas.
- The key is a member of the element itself, and not a path. If it's repeated, the last one counts.
- Keys are compared by value, so `1` and `1.0` match, and `1` and `"1"` don't. `null` is a key like
  any other. One that is written in more bytes than the limit, or in 1 GiB or more, matches nothing.
