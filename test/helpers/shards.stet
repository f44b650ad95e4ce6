// Starts the built server, whose path is in PROGRAM.
import codec
import exec
import net
import server/listener
import ./clients { Client }

// `printed` is its output up to the line that says that it's listening.
pub type Shard { process: exec.Child, port: net.Port, pub folder: Text, pub printed: List<Printed> }
pub data Printed { text: Text, at: MonotonicTime }

// It picks a free port, since scripts run side by side.
fn command(
  folder: Text,
  options: List<Text> = [],
  program_variable: Literal = "PROGRAM",
) -> exec.Command {
  program = Env.get(program_variable) else panic("{program_variable} isn't set")
  arguments: List<Text> = ["--listen", "127.0.0.1:0", "--data", folder] + options
  exec.any_program(program, arguments)
}

// It gets a new folder, unless it's given an earlier shard's.
pub fn start_shard(
  folder: Text? = none,
  memory: Setting = "1G",
  options: List<Text> = [],
  program_variable: Literal = "PROGRAM",
  log: exec.Stdio = :inherit,
) -> Shard {
  data_folder = folder else "shard-{codec.hex(Random.bytes(6))}"
  :started(process) = exec.start(command(data_folder, options, program_variable), exec.Start {
    output: :pipe,
    error: log,
    settings: [exec.EnvVar { name: "STET_MEMORY", value: memory }],
  }) else panic("the server didn't start")

  output = Exec.stream(process, :output) else panic("the server's output isn't a pipe")
  var lines = listener.wrap_outgoing(output, 2m)
  var printed = List<Printed>()
  while not (printed.last()?.text.starts_with("listening") else false) {
    printed.push(Printed { text: lines.read_line(10_000).utf8_lossy(), at: Clock.monotonic() })
  }

  port =
    printed.last()?.text.cut_last(':').1?.to_int() else panic("the server didn't give its port")
  Shard { process, port: net.Port(port), folder: data_folder, printed }
}

// A shard on this folder has to exit with this code, and never say that it's listening.
pub fn must_refuse_to_start(folder: Text, exit_code: Int, settings: List<exec.EnvVar> = []) {
  ended = exec.run(command(folder), exec.Start { settings }, timeout: 1m)
  if ended.status != :exited(exit_code) { panic("a start on {folder} ended as {ended.status}") }
  if ended.unchecked_output.contains("listening") or ended.error.contains("listening") {
    panic("a start on {folder} said that it was listening")
  }
}

pub fn Shard.stop(self) {
  if exec.stop(@process, :term, 10s) is not :exited(0) { panic("the server didn't stop cleanly") }
}

pub fn Shard.kill(self) { _ = exec.stop(@process, :kill, 10s) }

pub fn Shard.connect(self, connections: Int = 1) -> Client { clients.connect(@port, connections) }

pub fn Shard.ask_once(self, request: Str) -> Text {
  var client = @connect()
  client.ask(request)
}
