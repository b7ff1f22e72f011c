# metrics

`metrics` is a command that stores whole-number measurements in a folder, and gives them back. It's
for an operations team that collects figures such as each host's load or request count, and later
wants those of some hosts over some range of time, either one by one or summed up.

Each measurement, or *sample*, belongs to a *series*, which is named by labels such as its host and
region. The same labels in any order name the same series. There's no server to run.

## Writing and querying
Build the command, store three samples in a new folder `db`, and ask for some of them:

    stet build
    cp tmp/main metrics
    ./metrics write db <<END
    metric=load,host=web-1,region=eu 1700000000000 42
    region=eu,host=web-1,metric=load 1700000015000 45
    metric=load,host=db-1,rack="row 4, left" 1700000000000 7
    END
    ./metrics query db metric=load 'host~web-*' --from 1700000010000 --to 1700000020000

The query prints this, in a form that `write` accepts:

    host=web-1,metric=load,region=eu 1700000015000 45

A sample is a line with its series' labels, a time in milliseconds since 1970, and a value. Both
numbers may be any signed 64-bit integer. Samples may come late or twice, at any time and in any
order. A series has one value at each time, and the one that was written last wins.

`write` makes the store if it's missing, and stores all of its input or none, once that ends. Every
line has to end in a newline, so input that's cut off in the middle of a line is refused. Input
that's cut exactly after a newline can't be noticed.

A condition is `name=value`, `name!=value`, `name~pattern` or `name!~pattern`, and a series has to
meet them all. A pattern has `*` for any text and `?` for one character. `--from` and `--to` are
both included.

If a collector doesn't count in milliseconds, give `write` its unit, which is `s`, `ms`, `us` or
`ns`. That holds for the one write, and every other command still prints and takes milliseconds.

    echo 'metric=load,host=web-2 1700000000 42' | ./metrics write db --unit s
    ./metrics query db host=web-2    # prints host=web-2,metric=load 1700000000000 42

A time is never rounded, so it has to come to a whole number of milliseconds that fits in 64 bits.
With `--unit us`, `1700000000250000` is stored, but `1700000000250001` is a bad line.

In one trial, 20 million samples in 10,000 series took 7 s to write, 46 MB on disk and 3 s to print.
A write holds its input in memory, which was 350 MB there, while the query needed 13 MB.

## Summaries
`summarize` takes a kind of figure, and then a query's conditions and options. It works on exactly
the samples that the query would print. These are the requests that each region served in each hour:

    ./metrics write db <<END
    metric=requests,host=web-1,region=eu 1700002800000 100
    metric=requests,host=web-1,region=eu 1700004600000 160
    metric=requests,host=web-1,region=eu 1700006400000 30
    metric=requests,host=web-2,region=eu 1700002800000 5
    metric=requests,host=web-2,region=eu 1700004600000 12
    metric=requests,host=web-3,region=us 1700004600000 7
    metric=requests,host=web-3,region=us 1700006400000 10
    END
    ./metrics summarize db increase metric=requests --step 3600000 --by region

That prints the labels, the time and the figure of each group and bucket that has a sample:

    region=eu 1700002800000 67
    region=eu 1700006400000 30
    region=us 1700002800000 0
    region=us 1700006400000 3

| Kind | Its figure, which is printed in full even beyond 64 bits |
|-|-|
| `count`, `sum`, `min`, `max` | That of all the group's samples in the bucket |
| `mean` | Their sum over their count, rounded to the nearest, with halves away from zero |
| `last` | The sum of each series' latest value in the bucket |
| `increase` | The sum of each sample's rise from the one before in its series, however far back |

For `increase`, a lower value means that the counter restarted, so it adds that value. A series'
first sample in the range adds 0, so the rise into it from before `--from` isn't counted.

`--step MS` cuts time into buckets that start at multiples of MS, and a bucket's time is its start,
even if that's before `--from`. Without it there's one bucket, whose time is `--from`, or else 0.

`--by region,metric` joins the series that agree on those labels, and without it each series is its
own group. A missing label counts as empty. A group that's left with no labels is printed first, as
`*`, and `--by ''` puts every series in it. `write` accepts any other line whose figure is within
64 bits.

Hourly increases by region for those 20 million samples took 1 s and 13 MB. The figures are held in
memory until every sample has been read, at about 70 bytes a line and 400 more for each group.

## How samples are kept
Fresh samples go to a file called the *log*. They're bit-packed there in *chunks*, which record only
how the time step and the value changed. The log is then *sealed* into a *block*, a file with its
own index of labels, and neighboring blocks are merged into longer ones. A small file, the
*manifest*, lists the blocks and the log. A query opens only the chunks that could match, and with
`--stats` it says how many blocks and chunks it opened.

A write seals the log once it spans two hours, has 32 MiB or holds 1,000 writes, whichever comes
first. It also makes any merges that are due, so these commands are optional:

    ./metrics seal db      # seals the log now
    ./metrics merge db     # merges neighboring blocks now, as far as their sizes allow
    ./metrics status db    # lists the blocks and the log

Commands may run at the same time. Writers take turns, and queries don't wait for them. A command
stays with the folder that it opened, even while it waits for its turn. So if a store is moved away,
or a link to it is repointed, the command finishes in that store and leaves the new one alone.

## Backups and damage
A backup is the whole folder, copied while nothing writes, without hard links, and restored whole.

A damaged or missing file is reported by each command that needs it. A write that has samples checks
the whole log first, and if that's damaged or missing, it exits with 3 and changes nothing. If
there's no backup, give up on the block or log by the name that `status` lists, as in
`./metrics discard db 2.block`.

**All of the file's samples are lost, and an older value that one of them had replaced shows
again.** `discard` prints the span to send again, as in `discarded 2.block from=0 to=7200000`. A
sound file is never discarded, and nor is one that can't be read. Once the damaged files are gone,
every command works, and the next write catches up on merges.

Stores that earlier builds wrote are still read, with one limit. If such a build's last merge was
killed, the store may be refused because "the manifest doesn't account for" a block. Move the named
block away, and it works again, with all of its samples.

## Exit codes
The exit code is 1 for a bad line of input, 2 for a bad command line, a folder that isn't a store or
a file that `discard` won't give up, and 3 for a damaged file, an old manifest or a failing disk.
[NOTES.md](NOTES.md) has the finer rules.

## What's proved
`stet prove --thorough` proves these for every input. Each is about a single step of a command, and
what joins the steps is in the list of what's only tested.

Taking samples in:
- A line that doesn't end in a newline is refused, and a write doesn't open the store once any line
  has been refused.
- A time that the store can keep is read exactly, in any unit. Any other whole number of up to 128
  bits is refused.
- Two lists of labels name the same series exactly when they differ only in order. A list that
  repeats a name names none.
- A chunk unpacks to exactly the times and values that were packed, however large the jumps.

Finding them again:
- Each chunk, each write in the log, the log itself and each block is given a time span that covers
  its samples. A chunk's is as short as it can be.
- Two spans count as overlapping exactly when they share a time.
- A block's label index selects the same series as testing each one would, for any conditions.
- A series' chunks are put in groups that don't overlap in time, and no chunk is left out or put in
  twice. Within a group, each time is kept once, with the value that came last.
- A query or a summary changes no file, and doesn't take the writers' lock.

Summaries:
- Each sample that a summary is given counts once, in its own group and bucket.
- A group has one figure for each bucket with a sample, in order of time, and no two buckets get the
  same time. Each figure is exact, apart from the mean's rounding, however the samples were chunked.
- A summary doesn't start printing until reading has finished without a failure.

Changing files:
- No file is changed by its path, but only through an open folder whose lock the command has taken.
- A write that has samples changes no file of an existing store until the log has passed its check.
- The manifest is saved with new samples only after a write has synced the log, or a seal or a merge
  has saved its block. A write succeeds only if the manifest was saved.
- A write, a seal or a merge removes only files that are named like an unfinished save, and files
  named like a log or a block that the manifest it has just saved doesn't list.
- After a write succeeds, the manifest gives the log less than 32 MiB and fewer than 1,000 writes.
- `discard` changes nothing unless reading the named file has just reported it damaged or missing.
  It saves a manifest that lists every other file as before, and then removes that file alone.

## What's checked as it runs
- All that's read from a store's files is checked against a CRC-32C, except the size before a log's
  header, which fails that header's check if it's wrong. The manifest keeps checksums that lead to
  every other part, so a sound part from another place or another file is refused too. Files in the
  store's first format lack those checksums.
- A block's chunk is unpacked only if its span overlaps the query's.

## What's only tested
`stet test --thorough --scripts` tests these. **It isn't proved that no sample is lost,** or that
data gets from one step to the next, and into a file and back.

Taking samples in:
- Input is split into the right lines and parts, and labels, values, conditions and options are read
  correctly. A time that isn't a whole number, or has more than 128 bits, is refused.
- Every sample is packed, and under its own series.

Finding them again:
- Queries print the same answers as a plain list of what was written, across seals and merges. That
  includes late and repeated samples at the edges of full chunks.
- Each operator and pattern accepts the right values, and the selected series are the ones fetched.
  A query skips just what doesn't overlap its range, and prints just the times within it. Chunks are
  read in the order that they were written, so the newest value wins.
- A query reads only the files whose span could match, and of a block, only the entries of the
  series that it selects and the chunks whose labels and span could match. In the log it reads every
  header, and all the chunks of each write whose span could match, since they share a checksum, but
  unpacks only those that could.
- Many conditions of any kind take about as long from a block as from the log, or less.

Summaries:
- A summary is given just the query's samples, in the query's order, and its answers are the same as
  working them out from the plain list. It opens as many blocks and chunks as the same query, and
  prints nothing if it meets damage. Its time and memory were only measured by hand.

Changing files:
- A kill, a power cut or a failing disk at any file operation leaves a command done whole or not at
  all, and what was saved survives a power cut. The next writer clears away what was left.
- A new manifest lists the right files, a new block overwrites no other, and only an unfinished
  write is cut off the log. Only the store's own names count as a log, a block or an unfinished
  save.
- Two commands at once act as if one ran after the other.
- A command reads from the folder that it opened. If another store takes its path at any file
  operation, just one of the two is changed, and only in the command's turn there. A query gives one
  store's samples.
- Seals and merges happen when they're due, the manifest's count of the log's bytes and writes is
  right, and small writes don't slow down as they pile up.

Damage and older stores:
- Damage to any byte that a query reads is reported, and a seal or a merge never turns it into
  samples.
- `discard` tells a damaged file from a sound one, and a write refuses just the logs that `discard`
  would take. Damaged files can be discarded in any order, and queries then give exactly the others'
  samples.
- A manifest from before a seal or a merge is refused, and no file is touched.
- Stores in the three earlier formats, which src/formats.stet lists, are still read. The first two
  are tested on stores that earlier builds wrote. The third lacks only the count of the log's
  writes, and is tested on a log whose count has been taken out.

## The code
| In src/ | Has |
|-|-|
| samples, chunks | Samples and spans, and the bit format |
| labels, batch, conditions | Series' names, lines of input, and what a query asks for |
| times | The units that a line's time may be in |
| frames, log, index, block, manifest | The files, each described at the top of its module |
| formats | What the files of earlier builds lack |
| folders, store | An open folder, the turn that's needed to change it, and finding its store |
| reading, scanning | The one reader that queries, summaries, seals and merges share |
| buckets, figures, summaries | A summary's buckets of time, its arithmetic, and its groups |
| schedule, writing | When to seal and merge, and the order of changes that survives a crash |
| discarding | Giving up on a damaged file |
| main | The command |

A module's tests are beside it. Those in src/end_to_end/ run the whole command on a simulated
machine, with a file for each subject. Their shared helpers are in commands.tests and disk.tests,
and their plain models are in query_model.tests and summary_model.tests. The scripts in test/ run
the built command, as does the one in slow/, which takes minutes and is run by hand.
