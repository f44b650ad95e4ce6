// Starting a shard on a folder that another has used.
import ./helpers/shards { start_shard }

fn confirmed_writes_survive_a_kill() {
  killed = start_shard()
  var writer = killed.connect()
  writer.must_get("PREPARE header@1+boxes 40 doses", "OK")
  writer.must_get("COMMIT header@1", "OK header@1")
  writer.must_get("PREPARE header@2+boxes 50 doses", "OK")
  killed.kill()

  shard = start_shard(folder: killed.folder)
  var reader = shard.connect()
  reader.must_get("OPEN", "OK")
  reader.must_get("GET header", "OK header@1+boxes 40 doses")
  reader.must_get("FETCH header@2", "OK header@2+boxes 50 doses")
  shard.stop()
}

fn main() { confirmed_writes_survive_a_kill() }
