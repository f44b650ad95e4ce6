// The cases that take too long for the gate. README.md says how to run them.
import ../test/finishing

fn main() {
  finishing.a_full_shard_commits_all_that_it_prepared(0, "128M", at_least: 160_000)
}
