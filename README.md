# metrics

A store for whole-number measurements, kept in a folder. Fresh samples go to a log, bit-packed in
chunks that record only how the time step and the value changed. Every two hours of samples, the log
is sealed into a block with its own label index, and neighboring blocks are merged into longer ones.

## Running it
    stet build
    cp tmp/main metrics

A sample is a line with its series' labels, a time in milliseconds since 1970, and a value. Both
numbers may be any signed 64-bit integer. `write` makes the store if it's missing, and stores all of
its input or none, once that ends.

    ./metrics write db <<END
    metric=load,host=web-1,region=eu 1700000000000 42
    region=eu,host=web-1,metric=load 1700000015000 45
    metric=load,host=db-1,rack="row 4, left" 1700000000000 7
    END
    ./metrics query db metric=load 'host~web-*' --from 1700000010000 --to 1700000020000

That prints this, in a form that `write` accepts:

    host=web-1,metric=load,region=eu 1700000015000 45

A condition is `name=value`, `name!=value`, `name~pattern` or `name!~pattern`, and a series has to
meet them all. A pattern has `*` for any text and `?` for one character. `--from` and `--to` are
both included, and `--stats` says how many blocks and chunks were opened.

Writes seal and merge when that's due, so the other commands are optional:

    ./metrics seal db      # seals the log now
    ./metrics merge db     # merges neighboring blocks now, as far as their sizes allow
    ./metrics status db    # lists the blocks and the log

Commands may run at the same time. Writers take turns, and queries don't wait for them. The exit
code is 1 for a bad line of input, 2 for a bad command line or a folder that isn't a store, and 3
for a damaged file or a failing disk. [NOTES.md](NOTES.md) has the finer rules.

In one trial, 20 million samples in 10,000 series took 7 s to write, 46 MB on disk and 3 s to print.
A write holds its input in memory, which was 350 MB there, while the query needed 13 MB.

## What's proved
- A chunk unpacks to exactly the times and values that were packed, however large the jumps.
- Two lists of labels name the same series exactly when they differ only in order, and a list is
  refused exactly when it repeats a name. Reading and printing labels as text is only tested.
- Putting a series' samples in order keeps every time once, with the value that was written last.
  Gathering them from the blocks and the log in the order written is only tested.
- The test that decides whether a block or a chunk is skipped says that two spans overlap exactly
  when they share a time.
- A write syncs the log before it saves the manifest that counts its samples, and succeeds only if
  that save did. A seal or a merge saves its block before the manifest that lists it.

## What's checked as it runs
- All that's read from a store's files is checked against a CRC-32C.
- A block's chunk is opened only if its span overlaps the query's.

## What's only tested
- Queries give the same answers as a plain list of what was written, across seals and merges, and
  open only the chunks whose labels and span could match.
- A kill, a power cut or a failing disk at any file operation leaves a command done whole or not at
  all. Two commands at once act as if one ran after the other.
- Damage to any byte that a query reads is reported.
- When seals and merges fall due.

## The code
| In src/ | Has |
|-|-|
| samples, chunks | Samples and spans, and the bit format |
| labels, batch, conditions | Series' names, lines of input, and what a query asks for |
| frames, log, index, block, manifest | The files, each described at the top of its module |
| scanning | The one reader that queries, seals and merges share |
| schedule, store | When to seal and merge, and the order of changes that survives a crash |
| main | The command |
