# Reviews

The owner has since decided all ten of the questions below, and README.md gives the rules.

## 2027-01-07, at 6060fc5

**No bug found.** I tried these on the built program:

- About 7,000 random CSV and JSON exports, against a model written for this review, with `--key`,
  `--max-records` and set-aside records. Each was also stopped twice by a signal or a kill and
  resumed, and then resumed again with one bit of an old file changed.
- 3,400 signals to a whole pipeline, with the exporter in the middle of a row or running at full
  speed. None passed for the end of the export.
- JSON keys with huge exponents, lone surrogates, repeated names and a million levels of nesting. Odd
  values of `--limit`, `--max-records` and `--out`. Links, FIFOs and piping the program into itself.
- Closed, full and stuck output, `nohup`, and an input that is cut short or replaced during the run.
- Ten million rows (1.3 s), 20,000 parts (12 s) and a 500 MB record (at most 14 MB of memory).

### For the owner to decide

These are gaps that README.md or NOTES.md names or implies, and that could hurt a user. Each run
exited with 0, and gave no warning unless one is mentioned. The worst come first.

1. **Should a file that grows during the run be read to its new end, or get a warning?** It's read
   only as far as its size at the start, as `FILE` or as `< FILE`. I split 100,000 rows with
   `-l 1MB --max-records 10`, and added 1,000 more when the first part was announced. The summary
   said `100,000 records`, and the new rows were in no part. A file that shrinks exits with 3.
2. **Should a run stop if its folder is replaced?** Start `-f csv -l 8 -o o --resume` on a pipe, and
   send `a,b\n1,2\n3,4\n`. Remove `o`, and run the same command on `x,y\n8,9\n`, which isn't refused.
   Then send `5,6\n` to the first run, and close its pipe. Both succeed. Part 1 is from the second
   export, parts 2 and 3 are from the first, and the first run says `3 records in 3 parts`.
3. **Should a quote after `, ` get a warning?** With `-l 30`,
   `id,v\n1, "aaaaaaaaaaaa\nbbbbbbbbbbbbb"\n` is cut between the two lines of the cell, since a quote
   is special only at a cell's start. That's wrong for a reader that skips spaces after commas.
4. **Should there be a way to turn quoting off?** Many tab-separated exports have none. With
   `-s tab --max-records 1`, `id\tv\n1\t"Hi\n2\tb\n3\t5"\n` counts as one record, so a form that reads
   it without quoting gets a part of three rows.
5. **Should Excel's `sep=,` line be refused or repeated with the header?** It's taken for the header.
   With `-l 30`, `sep=,\nid,v\n1,aaaaaaaaaaaaaaaaa\n2,bbbbbbbbbbbbbbbbbbb\n` makes three parts, and only
   the first has `id,v`. A title line does the same, and hides a semicolon header from the check.
6. **Does "any encoding that extends ASCII" cover Shift JIS?** The second byte of `ポ` is `|`. With
   `-l 30 -s '|' -k id --max-records 2`, `v|id\nz|0\nポa|1\nb|1\n` has order 1 divided between two
   parts, though it would fit in one.

I also saw the gaps that earlier tickets accepted, and they're as README.md gives them: a separator
such as `:`, UTF-16 with no NUL in its header, half a last row (which gets its warning), a changed
`--key`, and parts that were removed from the end.

### Slips that the proofs let through

I made each in a scratch copy, and `stet prove` still passed. The committed code has none of them.

- `Output.save_part` counts a part without writing it, once an announcement has failed.
- `split` announces every old part, though `--announce-from` wasn't given.
- `Splitter.pack` saves the open part before each record that has no key, however much room is left.

## 2027-01-07, a second review, at 6c62e95

**No bug found.** I looked where the first review didn't, on a build and on a release:

- 8,000 JSON arrays with a byte or two changed, and 8,000 CSV exports of random quotes, separators and
  line endings. Each was accepted or refused just as Python's strict readers do, and the accepted ones
  gave the same records.
- 8,000 folders that were each run four times with `--resume`, while the export grew and `--limit`,
  `--max-records` and `--key` changed. And 200 races of eight runs for one new folder.
- A 5.2 GB export with `-l 5GB` (19 s, 9.8 GB of memory), and its resume. A resume from 999,998 old
  parts to past part 1,000,000 (6 s). Records of megabytes of escapes, quotes, commas or digits.
- Input from a terminal, a TCP socket that's reset, a non-blocking pipe, /proc and a file whose first
  line was already read. Endless blank lines, whitespace and one endless record, each ended by a signal.
- Closed and stuck standard error, a terminal that closes, stop and continue, `ulimit -f`, `ulimit -n`
  and `umask`. Names and keys that aren't UTF-8, one output folder inside another, and an export twice.

### For the owner to decide

The first review's six questions are still open. These four are new, and the worst come first.

7. **Should a run stop if its input file is written again in place?** README.md assumes that it isn't,
   but a nightly `export > x.csv` does that to a run that is waiting for a slow uploader. I split
   100,000 rows with `-l 1MB --max-records 10`, left the paths unread until the run blocked, and wrote
   another export of the same size over the file. The parts had 40,861 rows of the first export and
   59,139 of the second, with exit code 0 and no warning. It's noticed only if a read happens to find
   the file shorter.
8. **Should a second Ctrl-C drop the open part without a word?** README.md says that Ctrl-C saves it,
   and names no exception. With standard output full, send `id,v\n1,a\n2,b\n3,c\n` to `-f csv -l 13`
   and keep the pipe open. One Ctrl-C prints nothing for five seconds, and then saves both parts. A
   second one during that wait ends the run with no message: `3,c` is in no part, and part 1 was never
   announced. A second Ctrl-C while a 1 GB part was being saved lost that part too.
9. **Should a CSV export that is only a header get a warning?** NOTES.md says that it gets none, so an
   input of one line can pass for an empty export: exit code 0, and `0 records in 0 parts`. That
   happened for `id,na`, which was cut short and has no line ending. With `-f csv` given by mistake, it
   also happened for a whole array from Python's `json.dumps`, such as
   `[{"a": 1, "b": 2}, {"a": 3, "b": 4}]`.
10. **Should a lone CR in a row get a warning?** NOTES.md makes it data, but some readers end the row
    there. With `--max-records 1`, `id,v\n1,a\r2,b\r3,c\n` makes one part, in which Python's reader
    finds three rows. So a form that reads as Python does could turn down a full part.
