# Notes

## Open questions about the spec
- **Should there be a way to give up on a damaged file?** There's none, so it has to be restored.
  Until then a damaged log can't be sealed, and a damaged block that's due to be merged holds up
  every later merge. Writes are still stored, but exit with 3, and blocks pile up. A command that
  drops the file would end that, and lose its samples.
- **Do backups need support?** It's assumed that the whole folder is copied, while nothing writes,
  and restored whole. A manifest that's only behind by some writes looks like a crash, so restoring
  it alone loses them without a word. A copy made of hard links shares its log, so writing to both
  damages one.
- **Is 256 MiB enough for a merge?** It bounds how long writers wait. But blocks over 64 MiB aren't
  merged unasked, and one write of 2 million series makes a block of 199 MB. A query keeps each
  block in its span open, so it exits with 3 if there are more than the system's limit on open
  files.
- **May a sample arrive late, or twice?** The spec doesn't say. Any time is accepted, in any order.
  A series has one value at each time, and the one that was written last wins. So a write can be
  retried, and a host with a wrong clock can't lock the others out.
- **Whose hours are "every few hours"?** The samples'. The log is sealed once its samples span two
  hours, and the machine's clock is never read.
- **Is old data ever dropped?** The spec has no retention, so nothing is.
- **Does an older build have to read a newer store?** It's assumed not. Files now keep the checksums
  of what they point to, and a build from before that calls such a store damaged. Older stores are
  still read, but an older file that's swapped for a sound one of the same shape isn't noticed.
  Whatever a seal or a merge rewrites gets the new checksums.

## Rules that must always hold
1. Every sample that was accepted comes back exactly, however large the jump from the one before.
2. The same labels, in any order, name the same series, in the log and in every block.
3. A query gives every sample that matches, once, and no other. It opens only chunks whose labels
   and time span could match.
4. A write that succeeded is never lost, even to a power cut. One that didn't is stored whole or
   not at all.
5. Sealing and merging never change the answer to a query, even one that's running at the time.
6. A damaged file is reported, and never read as samples.
7. No part of a cut-off line is ever stored.

## Other rules
- A series has at least one label. A name is ASCII letters, digits and `_`, doesn't start with a
  digit, and can't be repeated. No name is special.
- A value is any UTF-8 text that isn't empty and has no control character, and is compared byte by
  byte. One with a space, a comma, a quote or a backslash goes in quotes, with `\"` and `\\` inside.
- Blank lines are skipped. A last line with no newline is a bad line, even if it's only spaces, and
  the missing newline is reported whatever else is wrong with it. An earlier bad line comes first.
- A condition's value is taken as it is, with no quotes. In a pattern, `\` makes the next character
  literal.
- A missing label counts as empty, so `zone=` selects series without it and `zone!=` those with it.
- A query prints series in order of their labels, and each one's samples in order of time.
- The log is also sealed once it has 32 MiB. A seal takes the whole log, so a backfill makes one
  long block, and blocks' spans overlap if samples came late.
- Four neighboring blocks that have been through equally many merges become one, unless together
  they have more than 256 MiB. `merge` keeps to that size too.
- A write that exits with 3 may have stored its samples, and can be run again. If only the seal or
  merge after it failed, it says so, and the next write tries that again.
- A query that meets damage stops with 3. What it printed first is right, but incomplete. Nothing
  repairs a damaged file. Until it's restored, it stops any seal or merge that needs it, and the
  merges that are due after that one.
- A block or a log that's been replaced by another counts as damaged.
- Every command stops with 3, and changes nothing, if the folder has a log or a block that the
  manifest doesn't list and an interrupted command couldn't have left. So a manifest from before a
  seal or a merge is refused. Put back the right manifest and what it lists, or move that file away.
  One that's only behind by some writes isn't noticed, and those writes are lost.
- In its folder, a store owns `manifest` and every `NUMBER.log` and `NUMBER.block` with no leading
  zero, and removes those that it no longer needs. A folder that has such files but no manifest is
  refused.
