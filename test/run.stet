// Tries the built server, for what a simulation can't show: real sockets, signals and sizes.
//
// It runs in an empty folder, with the program's path in PROGRAM and free ports from PORT up.
import exec
import net
import settings
import server/listener

type Shard { process: exec.Child, port: net.Port }

fn start_shard(index: u8) -> Shard {
  program = Env.get("PROGRAM") else panic("PROGRAM isn't set")
  first_port = settings.port("PORT") else panic("PORT isn't set")
  port = net.Port(Int(first_port) + index)
  arguments: List<Text> = ["--listen", "127.0.0.1:{port}", "--data", "shard-{index}"]
  :started(process) = exec.start(exec.any_program(program, arguments), exec.Start {
    output: :pipe,
    error: :inherit,
  }) else panic("the server didn't start")

  if Exec.stream(process, :output)?.next() is none { panic("the server didn't get ready") }
  Shard { process, port }
}

fn Shard.stop(self) {
  if exec.stop(@process, :term, 10s) is not :exited(0) { panic("the server didn't stop cleanly") }
}

type Client { socket: net.Conn, connection: listener.Connection }

fn Shard.connect(self) -> Client {
  socket = net.connect("127.0.0.1", @port)
  connection = listener.wrap_outgoing(socket.id(), 60s)
  Client { socket, connection }
}

fn Client.ask(edit self, request: Str) -> Text {
  @connection.send("{request}\n")
  @connection.read_line(2 << 20).utf8_lossy()
}

fn Client.must_get(edit self, request: Str, wanted: Str) {
  reply = @ask(request)
  if reply != wanted {
    panic("{request.first_bytes(80)} gave {reply.first_bytes(80)}")
  }
}

fn confirmed_writes_survive_a_kill() {
  killed = start_shard(0)
  var writer = killed.connect()
  writer.must_get("PREPARE header@1+boxes 40 doses", "OK")
  writer.must_get("COMMIT header@1", "OK header@1")
  writer.must_get("PREPARE header@2+boxes 50 doses", "OK")
  _ = exec.stop(killed.process, :kill, 10s)

  shard = start_shard(0)
  var reader = shard.connect()
  reader.must_get("OPEN", "OK")
  reader.must_get("GET header", "OK header@1+boxes 40 doses")
  reader.must_get("FETCH header@2", "OK header@2+boxes 50 doses")
  shard.stop()
}

fn main() { confirmed_writes_survive_a_kill() }
