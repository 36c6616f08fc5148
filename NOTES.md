# Notes

## Open questions
The spec is silent on these. Each says what the program does until the owner decides.

- **Is setting a record aside a success?** The run goes on to the end, but exits with 1, so that a
  script which uploads the parts can't miss that some records aren't in them.
- **Should a damaged export be split further?** No. After broken quoting or broken JSON, nobody can
  tell where the next record starts. The run saves the whole records that came before, and stops.
- **Does a record that is set aside take its group with it?** No. The rest of the group goes into
  the parts, and stays together if it fits in one.

## Rules that must always hold
1. No part is larger than my limit, counting its header and closing text.
2. Every record appears exactly once, whole and unchanged, in a part or among those set aside. The
   parts keep the export's order.
3. A record is set aside only if it wouldn't fit in a part by itself.
4. An order stays with its items: a group is divided only if it wouldn't fit in an empty part.
5. Each part is valid alone: CSV under the export's header, or one JSON array.
6. I hear of a part as soon as it's finished, and never before all of it is on the disk.
7. A run never overwrites my files, and never looks like a success if it left records out.
