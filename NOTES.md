# Notes

## What must always hold
1. A set that's approved as whole never pairs part of an update with an older version of another
   part.
2. If my set is torn, I'm told exactly which versions to fetch, and one round of fetches mends it.
3. A first read never shows me a version that's only prepared, though I can fetch that by number. Nor
   does it show one that was aborted, as by `ERR changed`, even after a crash.
4. A record never moves backward, however late or often a commit arrives.
5. However full a shard's memory is, it never retires a version that my open read may need, and it
   retires every old one that no read needs.
6. A prepare or a commit that was confirmed survives a crash.
7. As a reader I never wait for a writer, and as a writer I never wait for a reader.
8. Once a shard has told anyone that a version is committed or aborted, it never says or does the
   opposite, whatever arrives late and after any crash.
9. If writers and rescuers follow README.md's procedures, no update is committed in one record and
   aborted in another, however they race.
10. A record whose commits keep succeeding, with no read open, doesn't use ever more memory.
11. Of two prepared versions of a record that are committed with the same base, at most one gets `OK`,
    however they race.
12. A commit with a base never commits or aborts a version that isn't its update's lead.
13. However full it is, a shard that has the memory that it was filled with can commit or abort every
    version that it has prepared, and goes on answering small requests.

## Other rules
- A shard trusts the numbers that writers choose, and the notes that a reader brings.
- A request may end in CR LF, and its numbers may have leading zeros. A reply has neither.
- A request that's cut off before its newline gets no reply and changes nothing.
- PENDING and STALE list ids in order of key and then number, and can go on from one that isn't there.
- A repeated prepare must give its names in the same order, or it gets `ERR conflict`.
- PREPARE and COMMIT of an aborted version get `ERR aborted`, even if its record is newer.
- A prepare of a retired version that's still remembered gets `OK` and stores nothing, whatever its
  note and value are, since there's nothing left to compare them with.
- The versions that one sweep retires count as retired in order of key and then number.
- A base that's malformed, or isn't below its version's number, gets `ERR bad` whatever that version's
  status is.
- A prepared version is kept even after its record has moved past it.
- A second GET of a record in one read gives the newest committed version, which may have changed.
- Each version that's prepared, or replaced but not yet retired, has 160 bytes set aside, up to 14% of
  memory in all.
- A shard whose memory is full stays full until a version is aborted or retired, or 2 MiB comes free
  in another way, as when reads close.
- A CHECK or a PREPARE that doesn't fit in memory loses its connection.
- On a full disk, a commit with a wrong base may get `ERR full` in place of `ERR changed`. Its version
  can still be fetched.
- A connection whose first line could be a browser's gets `ERR unknown`. So to prepare the value
  `HTTP/1.1` for a key that begins with `/`, send any other request first.
- A connection is closed after ten minutes of silence, if one request takes a minute to arrive, or if
  its client takes none of a reply for a minute. Until then a long value that it's being sent stays
  in memory, even if its version is retired or aborted.
