// Starts the built server, whose path is in PROGRAM.
import codec
import exec
import net
import server/listener
import ./clients { Client }

// `printed` is its output up to the line that says that it's listening.
pub type Shard { process: exec.Child, port: net.Port, pub folder: Text, pub printed: List<Printed> }
pub data Printed { text: Text, at: MonotonicTime }

// It gets a new folder, unless it's given an earlier shard's. It picks a free port, since scripts
// run side by side.
pub fn start_shard(
  folder: Text? = none,
  memory: Setting = "1G",
  options: List<Text> = [],
  program_variable: Literal = "PROGRAM",
  log: exec.Stdio = :inherit,
) -> Shard {
  program = Env.get(program_variable) else panic("{program_variable} isn't set")
  data_folder = folder else "shard-{codec.hex(Random.bytes(6))}"
  arguments: List<Text> = ["--listen", "127.0.0.1:0", "--data", data_folder] + options
  :started(process) = exec.start(exec.any_program(program, arguments), exec.Start {
    output: :pipe,
    error: log,
    settings: [exec.EnvVar { name: "STET_MEMORY", value: memory }],
  }) else panic("the server didn't start")

  output = Exec.stream(process, :output) else panic("the server's output isn't a pipe")
  var lines = listener.wrap_outgoing(output, 2m)
  var printed = List<Printed>()
  while not (printed.last()?.text.starts_with("listening") else false) {
    printed.push(Printed { text: lines.read_line(10_000).utf8_lossy(), at: Clock.monotonic() })
  }

  port =
    printed.last()?.text.cut_last(':').1?.to_int() else panic("the server didn't give its port")
  Shard { process, port: net.Port(port), folder: data_folder, printed }
}

pub fn Shard.stop(self) {
  if exec.stop(@process, :term, 10s) is not :exited(0) { panic("the server didn't stop cleanly") }
}

pub fn Shard.kill(self) { _ = exec.stop(@process, :kill, 10s) }

pub fn Shard.connect(self, connections: Int = 1) -> Client { clients.connect(@port, connections) }

pub fn Shard.ask_once(self, request: Str) -> Text {
  var client = @connect()
  client.ask(request)
}
