// Why a request was refused. The client gets "ERR" and the case's name.
pub type Refusal =
  | unknown    // There's no such command.
  | bad        // An argument is missing, malformed or over its limit, or a base can't be accepted.
  | missing    // This shard doesn't hold that version.
  | conflict   // The record has a different version with that number.
  | committed  // The version can't be aborted, because it has been committed.
  | aborted    // The version can't be prepared or committed, because it has been aborted.
  | forgotten  // The shard no longer knows whether the version was committed.
  | not_open   // The connection has no open read.
  | expired    // Its read has been open for too long.
  | too_many   // Its read already has as many records as it may.
  | full       // The shard has no room for it.
