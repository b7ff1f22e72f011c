# Notes

## Rules that must always hold
1. Every sample that was accepted comes back exactly, however large the jump from the one before.
2. The same labels, in any order, name the same series, in the log and in every block.
3. A moment is the same time in whichever unit it's sent, so a later write of that series and
   moment replaces the earlier value.
4. A query gives every sample that matches, once, and no other. It opens only chunks whose labels
   and time span could match.
5. In a summary, each sample that the same query would print counts in exactly one line, and no
   other sample counts. Every figure is exact, apart from the mean's one rounding. None is wrapped,
   capped, or made from only some of its samples.
6. Sealing and merging never change the answer to a query or a summary, even one that's running.
7. A write that succeeded is never lost, even to a power cut. One that didn't is stored whole or
   not at all, and no part of a cut-off line is ever stored.
8. A damaged file is reported. It's never read as samples, and a write never adds samples to it.
9. Nothing expires by itself, or is discarded unasked. `discard` never removes a sound file, and
   every sample in the other files stays.
10. A command never changes a store where it doesn't have the writers' turn, however folders and
    links are moved meanwhile.
11. A newer build reads every older store, with the one limit that README.md gives. An older build
    needn't read a newer one.

## Other rules
Writing:
- A series has at least one label. A name is ASCII letters, digits and `_`, doesn't start with a
  digit, and can't be repeated. No name is special.
- A value is any UTF-8 text that isn't empty and has no control character, and is compared byte by
  byte. One with a space, a comma, a quote or a backslash goes in quotes, with `\"` and `\\` inside.
- Blank lines are skipped. A last line with no newline is a bad line, even if it's only spaces, and
  the missing newline is reported whatever else is wrong with it. An earlier bad line comes first.
- The number that's sent as a time needn't fit in 64 bits, so nanoseconds work after the year 2262.
  An unknown `--unit`, such as `m` or `S`, exits with 2 before any input is read or store is made.
- A write that exits with 3 may have stored its samples, and can be run again. If only the seal or
  merge after it failed, it says so, and the next write tries that again.
- A write with no samples doesn't check the log, or count toward the 1,000 that make a seal due.

Queries and summaries:
- A condition's value is taken as it is, with no quotes. In a pattern, `\` makes the next character
  literal. A missing label counts as empty, so `zone=` selects series without it and `zone!=` those
  with it.
- An option that's given twice has its last value, so `--by host --by region` is `--by region`.
- A query prints series in order of their labels, and each one's samples in order of time.
- A query keeps each block in its span open, so it exits with 3 if there are more than the system's
  limit on open files.
- `summarize` reads just what the same query would. Beyond what that query needs, its memory grows
  only with the lines that it prints.
- `summarize` exits with 2 for an unknown kind, a step that isn't a positive 64-bit whole number, or
  a bad or repeated name in `--by`. An empty name beside a comma is bad, and so is one with a space.
- A bucket that starts before the least 64-bit time is printed with that least time.
- A counter that restarts below zero adds that negative value to its `increase`.

Seals and merges:
- The two hours that make a seal due are the samples', and the machine's clock is never read. A
  seal takes the whole log, so a backfill makes one long block, and blocks' spans overlap if samples
  came late.
- Four neighboring blocks that have been through equally many merges become one, unless together
  they have more than 256 MiB. `merge` keeps to that size too.

Damage:
- A file is damaged if any part that the store relies on is, or if it's been replaced by another.
  Bytes past the size that `status` gives don't count. A replaced file of the first format isn't
  noticed if the other has the same shape.
- What a query prints before it meets damage is right, but incomplete. A summary prints nothing.
- Nothing repairs a damaged file. Until it's restored or discarded, it stops any seal or merge that
  needs it, and the merges that are due after that one.
- `discard` takes its turn with writers, and looks at no other block or log, so damaged files can go
  in any order. It exits with 2 for a sound file or a name that `status` doesn't list, and with 3
  for a file that can't be read. One that's killed or exits with 3 may have been done without
  printing the span, and then `status` no longer lists the file.

The store's folder:
- A store owns `manifest`, every `NUMBER.log` and `NUMBER.block` with no leading zero, and the
  hidden files of their unfinished saves. It removes no others. A folder that has a log or a block
  but no manifest is refused.
- What an interrupted command leaves, a discarded file included, is removed by the next `write`,
  `seal` or `merge`. It may be the only sound copy of some samples, so `discard` leaves it, and so
  does a write that's refused for a damaged or missing log.
- Every command, even `discard`, exits with 3 and changes nothing if the folder has a log or a block
  that the manifest doesn't list and an interrupted command couldn't have left. While a listed file
  is missing, that goes for any unlisted one that wasn't discarded. Put back the right manifest and
  what it lists, or move the named file away. So a manifest from before a seal or a merge is
  refused, but one that's only behind by some writes isn't noticed, and those writes are lost.
- A store's file may be a link to somewhere below its folder, and is read through it. Nothing is
  changed through one, since it could be another store's file. So a write exits with 3 while the log
  is a link, until it's sealed, and no command can change a store whose manifest is one.
