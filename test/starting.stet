// Starting a shard after a crash, and the starts that are refused.
import exec
import ./helpers/shards { must_refuse_to_start, start_shard }

fn confirmed_writes_survive_a_kill() {
  killed = start_shard()
  var writer = killed.connect()
  writer.must_get("PREPARE header@1+boxes 40 doses", "OK")
  writer.must_get("COMMIT header@1", "OK header@1")
  writer.must_get("PREPARE header@2+boxes 50 doses", "OK")
  killed.kill()

  shard = start_shard(folder: killed.folder)
  var reader = shard.connect()
  reader.must_get("OPEN", "OK")
  reader.must_get("GET header", "OK header@1+boxes 40 doses")
  reader.must_get("FETCH header@2", "OK header@2+boxes 50 doses")
  shard.stop()
}

fn a_folder_that_is_in_use_is_refused() {
  shard = start_shard()
  var client = shard.connect()
  client.must_get("PREPARE a@1 x", "OK")
  must_refuse_to_start(shard.folder, exit_code: 3)
  client.must_get("COMMIT a@1", "OK a@1")
  shard.stop()
}

fn a_folder_that_should_be_there_is_not_made_anew() {
  must_refuse_to_start("lost", exit_code: 2, settings: [
    exec.EnvVar { name: "DATA_THERE", value: "1" },
  ])
}

fn main() {
  confirmed_writes_survive_a_kill()
  a_folder_that_is_in_use_is_refused()
  a_folder_that_should_be_there_is_not_made_anew()
}
