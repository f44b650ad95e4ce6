// The cases that take too long for the gate. README.md says how to run them.
import ../test/full_shard_finishing
import ../test/helpers/shards { start_shard }

fn a_million_records_are_upgraded_with_no_long_silence() {
  first_layout = start_shard(program_variable: "FIRST_LAYOUT_PROGRAM")
  var client = first_layout.connect(connections: 100)
  client.must_confirm(List.filled_by(1_000_000, i => "PREPARE ship/{i}@1 two boxes"))
  client.must_confirm(List.filled_by(1_000_000, i => "COMMIT ship/{i}@1"))
  first_layout.stop()

  upgraded = start_shard(folder: first_layout.folder, log: :same_as_output)
  first = upgraded.printed.find_where(line => line.text.contains("upgrading"))
  lines = upgraded.printed[(first else panic("it didn't say that it was upgrading"))..]
  for at in 1..lines.size {
    if lines[at].at - lines[at - 1].at > 10s { panic("it was silent after {lines[at - 1].text}") }
  }

  Log.line("the upgrade took {lines[lines.size - 1].at - lines[0].at}")
  client = upgraded.connect()
  client.must_get("OPEN", "OK")
  client.must_get("GET ship/999999", "OK ship/999999@1 two boxes")
  client.must_get_each(List.filled_by(1_000_000, i => "STATUS ship/{i}@1"), "OK committed")
  upgraded.stop()

  later = start_shard(folder: first_layout.folder, log: :same_as_output)
  if later.printed.any(line => line.text.contains("upgrading")) { panic("it upgraded again") }
  later.stop()
}

fn main() {
  full_shard_finishing.a_full_shard_commits_all_that_it_prepared("128M", at_least: 160_000)
  a_million_records_are_upgraded_with_no_long_silence()
}
