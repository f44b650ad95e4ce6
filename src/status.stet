// What a shard knows of a version.

pub type Status = unseen | prepared | committed | aborted | forgotten
