// Starts the built server, whose path is in PROGRAM, and talks to it.
import exec
import net
import tasks
import server/listener

pub type Shard { process: exec.Child, port: net.Port }

// `index` names its folder. It picks a free port, since scripts run side by side.
pub fn start_shard(index: u8, memory: Setting = "1G", options: List<Text> = []) -> Shard {
  program = Env.get("PROGRAM") else panic("PROGRAM isn't set")
  arguments: List<Text> = ["--listen", "127.0.0.1:0", "--data", "shard-{index}"] + options
  :started(process) = exec.start(exec.any_program(program, arguments), exec.Start {
    output: :pipe,
    error: :inherit,
    settings: [exec.EnvVar { name: "STET_MEMORY", value: memory }],
  }) else panic("the server didn't start")

  output = Exec.stream(process, :output) else panic("the server's output isn't a pipe")
  var lines = listener.wrap_outgoing(output, 2m)
  ready = lines.read_line(100)
  port = ready.cut_last(':').1?.to_int() else panic("the server didn't give its port")
  Shard { process, port: net.Port(port) }
}

pub fn Shard.stop(self) {
  if exec.stop(@process, :term, 10s) is not :exited(0) { panic("the server didn't stop cleanly") }
}

pub fn Shard.kill(self) { _ = exec.stop(@process, :kill, 10s) }

pub type Client { socket: net.Conn, pub connection: listener.Connection }

pub fn Shard.connect(self) -> Client {
  socket = net.connect("127.0.0.1", @port)
  connection = listener.wrap_outgoing(socket.id(), 60s)
  Client { socket, connection }
}

pub fn Client.ask(edit self, request: Str) -> Text {
  @connection.send("{request}\n")
  @connection.read_line(2 << 20).utf8_lossy()
}

pub fn Shard.ask_once(self, request: Str) -> Text {
  var client = @connect()
  client.ask(request)
}

pub fn Client.must_get(edit self, request: Str, wanted: Str) {
  reply = @ask(request)
  if reply != wanted {
    panic("{request.first_bytes(80)} gave {reply.first_bytes(80)}")
  }
}

pub fn Client.wait_for(edit self, request: Str, wanted: Str) {
  for _ in 0..300 {
    if @ask(request) == wanted { return }
    _ = tasks.sleep(100ms)
  }

  panic("{request} never gave {wanted}")
}

pub fn Client.wait_until_retired(edit self, id: Str) { @wait_for("FETCH {id}", "ERR missing") }

pub fn longest_key(n: Int) -> Text { n.zero_pad(100) }
