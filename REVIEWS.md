# Reviews

## 2027-01-06, at f05576d
Two bugs were found, and the first loses data. The program wasn't changed.

### Bug 1: a running writer wrecks a store that's put in its folder's place
Restore a backup while a merge of the old store is still running:

    seq 1000000 | sed 's/.*/id=& 0 1/' | ./metrics write db; ./metrics seal db
    cp -r db backup
    seq 1000000 | sed 's/.*/id=& 5 1/' | ./metrics write db; ./metrics seal db
    ./metrics merge db & sleep 0.5             # the merge takes a few seconds
    mv db db.old; mv backup db
    echo 'host=a 9 9' | ./metrics write db     # exits with 0
    ./metrics query db | wc -l                 # 1000001
    wait; ./metrics query db

**Right answer:** the same 1,000,001 samples. The merge may finish in the old folder, or stop with
3, but it has no business in the new one. A write that succeeded is never lost, and a merge never
changes a query's answer (rules 4 and 5). README.md asks that nothing writes while a backup is
copied, but of a restore only that it's whole.

**What it did, in three runs of three:** the merge exited with 0 and said nothing. It had replaced
the restored store's manifest and deleted its `2.block` and `3.log`, so `db` held only `manifest`.
The backup's samples and the acknowledged write were gone from it, and the query exited with 3:
`db/7.block: no such file or folder`.

It was also seen in two other ways, both with exit code 0:
- With no backup: after `mv db db.old` during a merge, a write made a new `db`, and was then lost.
- With a plain `write` through a link `current`, which was pointed at another store during that
  write's own seal. The other store lost its `4.block`, `5.log` and manifest, and with them all of
  its samples. So nobody has to run `merge` for this to happen.

### Bug 2 (small): writers refuse a store that's named as `db/.`
    echo 'a=1 1 1' | ./metrics write db
    echo 'a=1 2 2' | ./metrics write db/.

**Right answer:** it's stored. That's the same folder, `query db/.` and `status db/.` read it, and
`.` and `db/` work for writers. A script gets such a path from `"$root/$sub"` when `sub` is `.`.

**What it did:** `write`, `seal` and `merge` exited with 3, the code for damage or a failing disk,
and said `(an invalid path, such as one with a name that's empty, . or .., or contains a slash)`.
Nothing was lost.

### For the owner to decide
Each was seen, could hurt a user, and is either written down as a gap or fairly open.
1. **One damaged byte in the manifest shuts off every sample.** The blocks are sound, but nothing
   rebuilds the manifest, and `discard` won't take it. Only a backup helps. Should there be a way?
2. **A write succeeds into a log whose earlier samples are damaged.** It exits with 0, and the only
   way on without a backup, `discard`, loses that write too. Should it warn, or start a new log?
3. **A write removes a crash's leftover that's the only sound copy.** Kill a seal just before it
   saves the manifest, and then empty the log. The next write deletes the sound block, and only
   then reports the log. `discard` keeps such a leftover, but a collector's write will come first.
4. **An old manifest can lose writes without a word.** One that's behind by some writes does, as
   NOTES.md says. So does one from before the latest seal, if its log is put back with it and there
   is no newer log: the newer block is ignored, then deleted. Copying a backup over a store does it.
5. **A wrong unit is stored, and can't be taken out.** Milliseconds sent with `--unit s` land some
   50,000 years ahead, just as seconds with no unit land in 1970. Should a write warn of such times?
6. **A condition that's copied from a query's output matches nothing,** with exit code 0, if it has
   quotes, as in `'rack="row 4"'`, or several labels, as in `a=1,b=2`.
7. **Two late samples can make a query hold a whole series.** One write of a time near each end of
   a series of 30 million samples took its query from 18 MB to 906 MB, and a merge needed as much.
8. **Other files in the folder.** A user's `0.log` is deleted, and a `20270106.log` stops every
   command. A block that's moved to another disk and linked back is refused as "access is denied".
9. **An `increase` can be negative:** the values 5 and then -3 give -3.

### Tried, with nothing else found
- The 24 given cases, and about 28,000 random commands on 700 stores against an independent model.
  They mixed all units, 64-bit extremes, late and repeated samples, odd labels and patterns, seals,
  merges, and every kind of summary with `--step` and `--by`.
- Bad lines and options, CRLF, a byte-order mark, closed and non-blocking streams, a signal during
  input, a limit on file size and on open files, a query piped into a write of the same store, a
  store inside another, and one reached through a link.
- Four writers and two readers for a minute, with 535 kills. None of 8,380 acknowledged writes was
  lost, and no query failed or saw part of a write.
- A small store's files, cut and changed at each byte. All 1,402 were reported.
- 3 million series, 30 million samples in one series, 300,000 labels on one series and a value of
  200 MB. No command took over 13 s.

Not tried: a real power cut, and swapping same-shaped files of the first format.

## 2027-01-06, a second review, at ec6aecf
This one looked where the first didn't, and goes on with its numbering. It found two more bugs, and
neither loses data. The program wasn't changed, so bugs 1 and 2 are still open.

### Bug 3: a query that leaves out a list of series takes minutes once they're sealed
    seq 1000000 | sed 's/.*/id=& 0 1/' | ./metrics write db
    time ./metrics query db $(seq -f 'id!=%g' 500) | md5sum    # 4 s
    ./metrics seal db
    time ./metrics query db $(seq -f 'id!=%g' 500) | md5sum    # 107 s

**Right answer:** the same lines in a few seconds. The log gives them in 4 s with no index, and the
whole block is printed in 2 s. A pattern has no "or", so a `!=` for each is the only way to leave
out a list of hosts, such as those that were retired.

**What it did:** the lines were right, but each condition added about 0.2 s. It grows with the
number of values that the label has: 300 conditions took 6 s with 100,000, and 27 s with 400,000.

### Bug 4 (small): an earlier build's store is refused if its last merge was killed
`./old` is built from de662e0 or 6d18051. The kill comes between saving the block and the manifest.

    for n in 1 2; do echo "a=1 $n $n" | ./old write db; ./old seal db; done
    strace -o /dev/null -e inject=renameat:signal=KILL:when=2 ./old merge db
    ./old query db        # prints both samples
    ./metrics query db

**Right answer:** both samples. A newer build reads every older store (rule 10), and NOTES.md has an
unlisted block refused only if no interrupted command could have left it, or a listed file is gone.

**What it did:** `query`, `status` and `write` exited with 3: `the manifest doesn't account for
6.block, so it may be an old one`. The manifest is the right one, and moving 6.block away brings the
samples back. The message of e7c76ae foresees this, but neither README.md nor NOTES.md has it.

### For the owner to decide
Each was seen, could hurt a user, and is either written down as a gap or fairly open.

10. **`discard` throws away a block whose samples are all sound.** With one bit changed in a block's
    label index, `query db host=a` calls it damaged, and `discard` removes it. Yet `query db` still
    prints every sample, and a `merge` with a neighbor makes a sound block of it, though NOTES.md
    says that nothing repairs a file. Should `discard` say so, or keep what can be read?
11. **No command checks a whole store,** as one would before trusting a backup. `status` exits with
    0 while the log is missing, and a query with no conditions passes over the damage in 10.
12. **A first-format block that's replaced by a same-shaped one loses samples without a word.** With
    bug 4's two blocks from 6d18051, `cp db/2.block db/4.block` made a query print one sample and
    exit with 0. `discard` called the file sound, and `merge` took it. Should old blocks be
    rewritten with the newer checksums?
13. **A write to a hard-linked copy damages the original.** After `cp -al db copy`, a write to `db`
    and then one to `copy` both succeed, but `db`'s is overwritten and its log is damaged. README.md
    says not to back up that way. Should a write refuse a log that has a second link?
14. **Small writes get slower until the next seal.** Two hours of 100 hosts, each writing its own
    line every 15 s, is 48,000 writes, and they took 22 minutes. By then a write took 53 ms, against
    3 ms after a seal. At that rate, 200 such hosts would fall behind. Should it seal sooner?
15. **Files that were made private don't stay so.** After `chmod 600 db/*`, a seal moved the samples
    to a block with mode 644, and the next log had 644 too. Should README.md say to protect the
    folder instead?
16. **A value may hold U+2028,** Unicode's line separator. Python's `splitlines` then reads the one
    sample of `a=x<U+2028>b=y` as two lines, and the second passes for a sample of `b=y`.
17. **Conditions in other tools' styles are taken literally, with exit code 0,** as in 6.
    `host==a`, `host=~a.*` and `host~a|b` match nothing, and `host!~a|b` leaves nothing out.

### Tried, with nothing else found
- About 7,000 runs of the built program with a kill or an error (EIO, ENOSPC, EINTR or EACCES) at
  each open, read, write, sync, rename and the like in turn, for every command. Each was done whole
  or not at all, and the next write cleared up. It panicked only if `fcntl` kept failing on a
  standard stream, which no user would meet.
- 150 stores that were handed up through as many as four earlier builds to this one, with 6,751
  random commands and 823 kills, against a plain model. They showed only bug 4.
- 64 writers at once, which named one store in four ways. All 12,196 writes were kept, and the
  slowest took 3 s.
- One write that made a block of 2.2 GB, which came back exactly; merges on both sides of 256 MiB;
  300,000 label names; 2,000 names in `--by`; and 2 million buckets at steps of 2^32 and 2^40.
- Odd paths (`..`, `/./`, a newline, bytes that aren't UTF-8), odd numbers in options, links and
  look-alike temporary files in the folder, input from a socket that's reset, output appended to the
  store's own log, and a summary piped into a write.

Not tried: a real power cut, a network file system, and two users who share a store.
