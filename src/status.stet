// What a shard knows of a version, and how that may change.

pub type Status = unseen | prepared | committed | aborted | forgotten

// Whether a version with the first status may have the second at any later time.
pub table may_become(earlier: Status, later: Status) -> Bool {
  :unseen    | _                        => true
  :prepared  | :unseen                  => false
  :prepared  | _                        => true
  :committed | :committed or :forgotten => true
  :aborted   | :aborted                 => true
  :forgotten | :forgotten               => true
  _          | _                        => false
}

// So if each change keeps to it, any run of them does.
claim every first: Status {
  every second: Status {
    every third: Status {
      if may_become(first, second) and may_become(second, third) { may_become(first, third) }
    }
  }
}
