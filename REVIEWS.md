# Reviews

## 2027-01-07, at 1632697

### Bug: committing what a full shard has prepared can stop it answering until it's restarted
**Input.** Start a new shard with `STET_MEMORY=128M` and no `--remember`. Use 35 connections, each
sending 50 requests at a time and then reading their replies. Open no read.
1. For i = 0, 1, 2…, send `PREPARE key@n x` until `ERR full`. Here n is i + 1, and the key is the
   first 100 hex digits of the SHA-512 of i / 4 (rounded down, in decimal), so each record has four
   versions. About 213,000 get `OK`.
2. Send `COMMIT id` for each of those, in random order. If connections are lost, wait two seconds,
   reconnect and send the unanswered commits again.

**The right answer** is `OK id` to each. NOTES.md says that on a full shard "commits, other aborts,
repeated prepares and smaller reads go on", and that only large requests lose their connection.

**What it did.** Partway through, it reset the writers' connections, and did so again as they went on.
In three runs of four it then stopped answering, with over half of the versions still pending. New
connections got no `OK` to a COMMIT for the 150 seconds that I waited, and then no reply at all to
STATUS, FETCH or ABORT. The process stayed up. An earlier run that hung like this logged "tasks are
being stopped at the limit of 128 MB". After a kill and a restart it took commits again. Where I
checked, no confirmed commit was lost.

- With the commits in the order of their prepares, connections were reset in nine runs of nine. Most
  recovered in seconds, but one was still resetting COMMIT and ABORT when I stopped it.
- At 256M with `--remember 1000000`, one connection was reset, and the shard recovered.
- It didn't happen at 1G, at 256M with the default `--remember`, or at 128M with 36-character keys,
  `--remember 0` or one connection. That's one or two runs of each, and the last two were in order.

### For the owner to decide
README.md or NOTES.md names each of these gaps. I tried them all, and each could hurt a user.
1. **A base doesn't guard a count that isn't its update's lead.** With `stock@1` at 100, prepare
   `b1@2+stock` with `stock@2+b1 99`, and `b2@3+stock` with `stock@3+b2 99`. Both leads commit with
   base 0, so both stock versions have to follow, and two doses leave 99. `COMMIT stock@3 1` gets
   `ERR bad`, but too late. A shipment that also takes stock could easily be written this way.
2. **A right base commits a record ahead of its lead.** Prepare `boxes@5+header` and `header@5+boxes`.
   `COMMIT header@5 0` gets `OK`, and `COMMIT boxes@5 1` gets `ERR changed`. CHECK then sends readers
   for `boxes@5`, which is `ERR missing` for good. That breaks the writer's procedure, but the shard
   can see that `header` isn't the lead. Should it refuse every base there?
3. **Two writers that choose the same number can both win.** Both read `s@11 90`, and send
   `PREPARE s@12 89` and `COMMIT s@12 11`. Both get `OK s@12`, and a dose is lost. Numbers must be
   unique, but base + 1 is a natural choice, and the steps for using a base only ask for "a new number
   that's above the base". Once a version is retired, a prepare of it gets `OK` even with another value.
4. **Two versions can get `OK` with one base** (rule 11, open question 2). After `COMMIT s@12 11` and a
   plain `COMMIT s@13`, `COMMIT s@13 11` gets `OK s@13`.
5. **A busy shard forgets a lead before a rescuer would ask.** By default, with 35 connections writing
   another record, a replaced version was forgotten in 9 seconds. README.md's rescuer waits for
   `STALE 60`, so it would have to leave that update to a person.
6. **Aborts fill a shard for good** (open question 4). 7.3 million of one short key filled 128M.
7. **One open read can fill a shard** and stop everyone's prepares. It took 565,000 small commits at
   128M. There was room again within a second of its CLOSE.
8. **One wrong number freezes a record.** Anyone who can reach the port can commit version 2^63 − 1,
   and nothing can then replace or delete it.

### What else I tried, and found no bug in
- Four writers with bases, two rescuers and three readers on three shards, through 42 kills and stops.
  In 71,646 updates none was split, no base won twice and the count was exact. No read was torn, and
  all 13,512 fetches succeeded.
- Malformed bases, requests cut off before their newline, odd values, notes that repeat a key, the
  largest CHECK, paging over keys that begin alike, and a read just before and after five minutes.
- Shards filled with prepares, records, aborts or pinned versions, and then killed and restarted.
  900,000 commits of one record, over which memory stayed at about 20 MB.
- Folders from both earlier layouts, with kills during startup. A journal that was cut short, emptied
  or damaged (exit code 4), a folder in use through a link (3), one replaced while in use
  (`ERR down`), and a limit on file size (`ERR full`). I didn't try a disk that was really full.

### What's called proved
README.md said that a write makes the change that was asked for. In a scratch copy, I had the server
commit a version before it compared the base. All 107 claims were still proved, though five tests
failed. README.md now says that this part is only tested, and that no proof covers running out of
memory or disk.
