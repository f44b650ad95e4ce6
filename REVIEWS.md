# Reviews
Each review describes the commit that it names. README.md and NOTES.md say what holds today.

## 2027-01-07, at 1632697

### Bug: committing what a full shard has prepared can stop it answering until it's restarted
**Input.** Start a new shard with `STET_MEMORY=128M` and no `--remember`. Use 35 connections, each
sending 50 requests at a time and then reading their replies. Open no read.
1. For i = 0, 1, 2…, send `PREPARE key@n x` until `ERR full`. Here n is i + 1, and the key is the
   first 100 hex digits of the SHA-512 of i / 4 (rounded down, in decimal), so each record has four
   versions. About 213,000 get `OK`.
2. Send `COMMIT id` for each of those, in random order. If connections are lost, wait two seconds,
   reconnect and send the unanswered commits again.

**The right answer** is `OK id` to each. NOTES.md says that on a full shard "commits, other aborts,
repeated prepares and smaller reads go on", and that only large requests lose their connection.

**What it did.** Partway through, it reset the writers' connections, and did so again as they went on.
In three runs of four it then stopped answering, with over half of the versions still pending. New
connections got no `OK` to a COMMIT for the 150 seconds that I waited, and then no reply at all to
STATUS, FETCH or ABORT. The process stayed up. An earlier run that hung like this logged "tasks are
being stopped at the limit of 128 MB". After a kill and a restart it took commits again. Where I
checked, no confirmed commit was lost.

- With the commits in the order of their prepares, connections were reset in nine runs of nine. Most
  recovered in seconds, but one was still resetting COMMIT and ABORT when I stopped it.
- At 256M with `--remember 1000000`, one connection was reset, and the shard recovered.
- It didn't happen at 1G, at 256M with the default `--remember`, or at 128M with 36-character keys,
  `--remember 0` or one connection. That's one or two runs of each, and the last two were in order.

### For the owner to decide
README.md or NOTES.md names each of these gaps. I tried them all, and each could hurt a user.
1. **A base doesn't guard a count that isn't its update's lead.** With `stock@1` at 100, prepare
   `b1@2+stock` with `stock@2+b1 99`, and `b2@3+stock` with `stock@3+b2 99`. Both leads commit with
   base 0, so both stock versions have to follow, and two doses leave 99. `COMMIT stock@3 1` gets
   `ERR bad`, but too late. A shipment that also takes stock could easily be written this way.
2. **A right base commits a record ahead of its lead.** Prepare `boxes@5+header` and `header@5+boxes`.
   `COMMIT header@5 0` gets `OK`, and `COMMIT boxes@5 1` gets `ERR changed`. CHECK then sends readers
   for `boxes@5`, which is `ERR missing` for good. That breaks the writer's procedure, but the shard
   can see that `header` isn't the lead. Should it refuse every base there?
3. **Two writers that choose the same number can both win.** Both read `s@11 90`, and send
   `PREPARE s@12 89` and `COMMIT s@12 11`. Both get `OK s@12`, and a dose is lost. Numbers must be
   unique, but base + 1 is a natural choice, and the steps for using a base only ask for "a new number
   that's above the base". Once a version is retired, a prepare of it gets `OK` even with another value.
4. **Two versions can get `OK` with one base** (rule 11, open question 2). After `COMMIT s@12 11` and a
   plain `COMMIT s@13`, `COMMIT s@13 11` gets `OK s@13`.
5. **A busy shard forgets a lead before a rescuer would ask.** By default, with 35 connections writing
   another record, a replaced version was forgotten in 9 seconds. README.md's rescuer waits for
   `STALE 60`, so it would have to leave that update to a person.
6. **Aborts fill a shard for good** (open question 4). 7.3 million of one short key filled 128M.
7. **One open read can fill a shard** and stop everyone's prepares. It took 565,000 small commits at
   128M. There was room again within a second of its CLOSE.
8. **One wrong number freezes a record.** Anyone who can reach the port can commit version 2^63 − 1,
   and nothing can then replace or delete it.

### What else I tried, and found no bug in
- Four writers with bases, two rescuers and three readers on three shards, through 42 kills and stops.
  In 71,646 updates none was split, no base won twice and the count was exact. No read was torn, and
  all 13,512 fetches succeeded.
- Malformed bases, requests cut off before their newline, odd values, notes that repeat a key, the
  largest CHECK, paging over keys that begin alike, and a read just before and after five minutes.
- Shards filled with prepares, records, aborts or pinned versions, and then killed and restarted.
  900,000 commits of one record, over which memory stayed at about 20 MB.
- Folders from both earlier layouts, with kills during startup. A journal that was cut short, emptied
  or damaged (exit code 4), a folder in use through a link (3), one replaced while in use
  (`ERR down`), and a limit on file size (`ERR full`). I didn't try a disk that was really full.

### What's called proved
README.md said that a write makes the change that was asked for. In a scratch copy, I had the server
commit a version before it compared the base. All 107 claims were still proved, though five tests
failed. README.md now says that this part is only tested, and that no proof covers running out of
memory or disk.

## 2027-01-07, a second review, at 583fcac
The code is as it was at the first review, so its bug is still open. I looked where it didn't.

### Bug 1: a small shard that a read has filled stops retiring, even after the read closes
**Input.** Start a new shard with `STET_MEMORY=32M` and `--remember 0`. The key is 100 `k`s.
1. On one connection, send `OPEN` and `GET key`.
2. On another, send `PREPARE key@n x` and `COMMIT key@n` for n = 1, 2, 3…, one request at a time, until
   a prepare gets `ERR full`. That's about 61,000 versions, and took 77 seconds.
3. Send `CLOSE` on the first, and disconnect both. Wait, and send `FETCH key@1` and `PREPARE z@1 x`.

**The right answer** is `ERR missing` and `OK`, within seconds. No read needs the old versions, so
SPEC.md and rule 5 have them retired. README.md says that this happens every second, and that a shard
has room again "once the reads that filled it close".

**What it did.** In four runs of four, 150 seconds after the CLOSE, `key@1` could still be fetched and
the prepare got `ERR full`, on a shard with one live record of one byte. It kept logging "can't retire
old versions yet: memory is full, so nothing was saved". After a restart it took a prepare, but still
couldn't retire. A restart at 64M cured it.

- With 300 such records, a restart cured one run of four. In two others it made room for just 201 and
  1,719 small prepares.
- It also happened with the default `--remember`: at 32M with keys of 60 or 100 characters, and in one
  run of three at 48M, with 300 records and keys of 100. There it stopped partway, until a restart.
- It didn't happen at 32M with keys of 12 or 36 characters (one run each), or at 64M to 256M.

### Bug 2: a large folder from the first build takes minutes to open
**Input.** Build d63dd4f, and run it with `STET_MEMORY=1G`. For i from 0 to 3,999,999, send
`PREPARE ship/i@1 two boxes` and `COMMIT ship/i@1`. Stop it, and start today's build on its folder,
which is 210 MB, with the same memory.

**The right answer** is to be listening in seconds. The old build opens that folder in 3 seconds, and
today's opens it in 6 once it's upgraded. README.md warns of the upgrade's memory, but not of a wait.

**What it did.** It didn't listen for 282 seconds, and logged nothing to say that it was upgrading. A
million records took 66 seconds. That's one run of each. It only happens once, and every record was
there afterward.

### For the owner to decide
README.md or NOTES.md names each of these gaps, and the first review didn't list them. I tried each.
1. **Two full shards can keep each other full.** I filled two 64M shards with `header/n@n+boxes/n`,
   whose leads belonged on the other shard and never arrived. All 2,592 of a rescuer's aborts of those
   leads got `ERR full`, so the procedures give no way to make room on either.
2. **A shard that starts without its folder answers as if it were new.** It had committed the lead
   `boxes@5`. Started on an empty folder, it said `OK boxes@0` to GET and `OK` to `ABORT boxes@5`,
   which tells a rescuer to abort the rest. With `DATA_THERE=1` it refuses to start, but only its log
   mentions that setting. An ABORT sent to the wrong shard gets `OK` too.
3. **A commit with no base can get `OK` for a version that was refused.** With `--remember 0` and `s`
   at 12, `PREPARE s@7+t x` got `ERR forgotten`, and `COMMIT s@7` then got `OK s@12`. A writer that
   sends its prepares and its lead's commit together, and only checks the commit, goes on to commit
   `t@7` alone.
4. **One writer that gives no base can lose its change.** Two writers read `s@10`. After
   `COMMIT s@12 10`, the other's `COMMIT s@11` gets `OK s@12`, just as if it had been applied first.

### What else I tried, and found no bug in
- Eight writers while I injected errors into the built program's system calls: no space, over quota,
  failed writes and syncs, no file descriptors and slow syncs. It recovered by itself each time, and
  every reply stayed true after a kill. That still isn't a disk that's really full.
- 20 kills among 8,100 commits of 1 MiB values, 11 of them while the journal was being rewritten.
- Floods of the largest CHECK and PREPARE, on empty and full shards. Large requests lost their
  connections, as NOTES.md says, but small ones were all answered within a second.
- 1,000 STALEs sent at once over a million prepared versions, and 4,000 open reads of one busy record.
  Neither held up another client by more than about 0.1 seconds.
- Aborting all that a full shard held, in random order. Room can come late: with 100-character keys,
  there was none until over three quarters were aborted.
- Full folders from the second layout, and upgrades from the first that ran out of memory and were
  started again with more. Nothing was lost.
- Half-closed connections, odd options, and a data folder that holds someone else's files.
