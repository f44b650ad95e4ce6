# Notes

## Open questions
- **Who may connect?** The spec names no users, so there's no sign-in and no encryption. Anyone who
  can reach the port can read and write every record.
- **Who finishes an update whose writer has died?** A shard can't tell whether it was committed on
  another, so it keeps a prepared version until someone commits or aborts it.
- **Who numbers the updates?** The spec doesn't say, so the writers do. Shards don't talk to each
  other, so a shard trusts the notes that a reader brings from the others.

## What must always hold
1. A set that's approved as whole never pairs part of an update with an older version of another
   part.
2. If my set is torn, I'm told exactly which versions to fetch, and one round of fetches mends it.
3. A first read never shows me a version that's only prepared, but I can fetch it by number.
4. A record never moves backward, however late or often a commit arrives.
5. A version that my open read may need is never retired, and an old one that no read needs is.
6. A prepare or a commit that was confirmed survives a crash.
7. As a reader I never wait for a writer, and as a writer I never wait for a reader.
