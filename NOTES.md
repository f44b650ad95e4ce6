# Notes

## Open questions
- **Who may connect?** The spec names no users, so there's no sign-in and no encryption. Anyone who
  can reach the port can read and write every record.
- **Who finishes an update whose writer has died?** A shard can't tell whether it was committed on
  another, so it keeps a prepared version until someone commits or aborts it. A rescuer can't always
  tell either: FETCH doesn't give a version's stage, and one that was committed and then retired
  looks like one that was never prepared. A wrong abort leaves readers unable to mend that update.
- **Who numbers the updates?** The spec doesn't say, so the writers do. Shards don't talk to each
  other, so a shard trusts the notes that a reader brings from the others. It trusts writers too:
  - If two updates share a number, one writer can abort the other's version. A token for each update
    would prevent that.
  - A commit of a number far in the future blocks its record for good. Numbers could be limited by
    the clock, if they're always times.
  - If a note leaves out one of its update's records, a torn set can be approved.
- **Should the order of a note's names matter?** Today a repeated prepare that lists them in another
  order gets `ERR conflict`.
- **Should large requests queue for memory?** Today one that doesn't fit loses its connection. On a
  full 256 MB shard that's a 10 MB CHECK, or some of 25 prepares of 1 MiB that arrive together. A
  queue would answer them, but slow senders could then hold the others up.
- **Should one read be able to fill a shard?** It keeps every later version of its records for five
  minutes, so with a busy record and long values, writers get `ERR full` until it ends. The
  alternative is to end the oldest reads early.

## What must always hold
1. A set that's approved as whole never pairs part of an update with an older version of another
   part.
2. If my set is torn, I'm told exactly which versions to fetch, and one round of fetches mends it.
3. A first read never shows me a version that's only prepared, but I can fetch it by number.
4. A record never moves backward, however late or often a commit arrives.
5. A version that my open read may need is never retired, and an old one that no read needs is.
6. A prepare or a commit that was confirmed survives a crash.
7. As a reader I never wait for a writer, and as a writer I never wait for a reader.

## Other rules
- A commit of a number below the record's current one gets `OK` even if the shard doesn't hold that
  version, since it can't tell one that was retired from one that it never had.
- A prepare that's repeated after its version was retired or aborted counts as new, and is pending
  until it's committed or aborted again.
- An abort that's repeated gets `ERR missing`, and so does one of a version that has been retired.
- A prepared version is kept even after its record has moved past it.
- FETCH and CHECK don't need an open read.
- A second GET of a record in one read gives the newest committed version, which may have changed.
- Records can't be deleted.
- All versions are held in memory as well as on disk. Once about 70% of memory is in use, new
  prepares get `ERR full`, and just above that so does a read's 21st record. Commits, aborts,
  repeated prepares and smaller reads go on. A large CHECK or PREPARE may lose its own connection.
- On a full disk, commits and aborts may get `ERR full` too. The version can still be fetched.
- A connection whose first line could be a browser's gets `ERR unknown`. So to prepare the value
  `HTTP/1.1` for a key that begins with `/`, send any other request first.
- A connection is closed after ten minutes of silence, if one request takes a minute to arrive, or if
  its client takes none of a reply for a minute. Until then a long value that it's being sent stays
  in memory, even if its version is retired or aborted.
