// Starting and stopping. The simulated tests of everything else are in simulated/, by subject.
import server/scenarios { checkpoint, run_command, send_sigterm }
import ./simulated/helpers { send, with_server }

with scenarios

test "a bad --remember exits with code 2" {
  count = each("-1", "1000000001", "many")
  scenarios.run(main, autostart: false, () => {
    expect run_command("--listen 127.0.0.1:8090 --remember {count}").exit_code == 2
  })
}

test "a shutdown doesn't wait for an idle client" {
  with_server(() => {
    expect send("writer", "PREPARE a@1 x") == "OK"
    since = checkpoint()
    send_sigterm()
    expect since.exit_codes() == [0]
    elapsed_ms = checkpoint().at - since.at
    expect elapsed_ms < 1000
  })
}
