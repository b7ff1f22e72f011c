# Notes

## Open questions about the spec
None.

## Rules that must always hold
1. Every sample that was accepted comes back exactly, however large the jump from the one before.
2. The same labels, in any order, name the same series, in the log and in every block.
3. A query gives every sample that matches, once, and no other. It opens only chunks whose labels
   and time span could match.
4. A write that succeeded is never lost, even to a power cut. One that didn't is stored whole or
   not at all.
5. Sealing and merging never change the answer to a query, even one that's running at the time.
6. A damaged file is reported, and never read as samples.
7. No part of a cut-off line is ever stored.
8. `discard` never removes a sound file, and every sample in the other files stays.
9. Nothing is discarded unasked, and nothing expires by itself.
10. A newer build reads every older store, with the one limit that README.md gives. An older build
    needn't read a newer one.
11. In a summary, each sample that the same query would print counts in exactly one line, and no
    other sample counts, however the store is sealed or merged.
12. Every figure printed is exact, apart from the mean's one rounding. None is wrapped, capped, or
    made from only some of its samples.
13. A moment is the same time in whichever unit it's sent, so a later write of that series and
    moment replaces the earlier value.
14. A write with `--unit ms` does just what one with no unit does.
15. A command never changes a store where it doesn't have the writers' turn, however folders and
    links are moved meanwhile.
16. A write never adds samples to a log that's already damaged.

## Other rules
- A series has at least one label. A name is ASCII letters, digits and `_`, doesn't start with a
  digit, and can't be repeated. No name is special.
- A value is any UTF-8 text that isn't empty and has no control character, and is compared byte by
  byte. One with a space, a comma, a quote or a backslash goes in quotes, with `\"` and `\\` inside.
- Blank lines are skipped. A last line with no newline is a bad line, even if it's only spaces, and
  the missing newline is reported whatever else is wrong with it. An earlier bad line comes first.
- A time has to fit in 64 bits once it's in milliseconds, or its line is bad. The number that's sent
  needn't, so nanoseconds work after the year 2262 too.
- An unknown `--unit`, such as `m` or `S`, exits with 2 before any input is read or store is made.
- Samples may come late or twice, at any time and in any order. A series has one value at each time,
  and the one that was written last wins.
- A condition's value is taken as it is, with no quotes. In a pattern, `\` makes the next character
  literal.
- A missing label counts as empty, so `zone=` selects series without it and `zone!=` those with it.
- A query prints series in order of their labels, and each one's samples in order of time.
- `summarize` reads just what the same query would, changes no file and doesn't wait for writers.
  Beyond what that query needs, its memory grows only with the lines that it prints.
- `summarize` prints nothing until it has read every sample, so nothing at all if it meets damage.
- `summarize` exits with 2 for an unknown kind, a step that isn't a positive 64-bit whole number, or
  a bad or repeated name in `--by`. An empty name beside a comma is bad, and so is one with a space.
- An option that's given twice has its last value, so `--by host --by region` is `--by region`.
- A bucket that starts before the least 64-bit time is printed with that least time.
- A counter that restarts below zero adds that negative value to its `increase`.
- The two hours that make a seal due are the samples', and the machine's clock is never read. A
  seal takes the whole log, so a backfill makes one long block, and blocks' spans overlap if samples
  came late. Only a write that has samples counts toward the 1,000 that also make one due.
- Four neighboring blocks that have been through equally many merges become one, unless together
  they have more than 256 MiB. `merge` keeps to that size too.
- A query keeps each block in its span open, so it exits with 3 if there are more than the system's
  limit on open files.
- A write that exits with 3 may have stored its samples, and can be run again. If only the seal or
  merge after it failed, it says so, and the next write tries that again.
- A write with no samples doesn't check the log. A write that's refused for a damaged or missing log
  doesn't even clear away a crash's leftovers.
- A query that meets damage stops with 3. What it printed first is right, but incomplete. Nothing
  repairs a damaged file. Until it's restored or discarded, it stops any seal or merge that needs
  it, and the merges that are due after that one.
- A block or a log that's been replaced by another counts as damaged. One in the store's first
  format isn't noticed if the other has the same shape.
- `discard` forgets and removes a block or the log that `status` lists, if it's missing or any part
  that the store relies on is damaged. Bytes past the size that `status` gives aren't such a part.
  It exits with 2 for a sound file or another name, and with 3 for a file that can't be read.
- `discard` takes its turn with writers, and looks at no other block or log, so damaged files can go
  in any order. It leaves merges, and clearing away a crash's leftovers, to the next writer.
- A `discard` that's killed or exits with 3 may have been done, without printing the span. Then
  `status` no longer lists the file, and the next writer removes it if it's still there.
- `discard` is refused while a listed file is missing and a crash's leftover is there, since that
  may have the only copy of the missing samples. It works once the named leftover is moved away.
- A backup is the whole folder, copied while nothing writes, without hard links, and restored whole.
- Every command stops with 3, and changes nothing, if the folder has a log or a block that the
  manifest doesn't list and an interrupted command couldn't have left. While a listed file is
  missing, that goes for any unlisted one that wasn't discarded. So a manifest from before a seal or
  a merge is refused. Put back the right manifest and what it lists, or move that file away. One
  that's only behind by some writes isn't noticed, and those writes are lost.
- In its folder, a store owns `manifest`, every `NUMBER.log` and `NUMBER.block` with no leading
  zero, and the hidden files of their unfinished saves. It removes those that it no longer needs,
  and no others. A folder that has a log or a block but no manifest is refused.
- A store's file may be a link to somewhere below its folder, and is read through it. Nothing is
  changed through one, because of rule 15. So a write exits with 3 while the log is a link, until
  it's sealed, and no command can change a store whose manifest is one.
