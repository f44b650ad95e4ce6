// Starts the built server, whose path is in PROGRAM, and talks to it.
import codec
import exec
import hashes
import net
import tasks
import server/listener

// `printed` is its output up to the line that says that it's listening.
pub type Shard { process: exec.Child, port: net.Port, pub printed: List<Printed> }
pub data Printed { text: Text, at: MonotonicTime }

// `index` names its folder. It picks a free port, since scripts run side by side.
pub fn start_shard(
  index: u8,
  memory: Setting = "1G",
  options: List<Text> = [],
  program_variable: Literal = "PROGRAM",
  log: exec.Stdio = :inherit,
) -> Shard {
  program = Env.get(program_variable) else panic("{program_variable} isn't set")
  arguments: List<Text> = ["--listen", "127.0.0.1:0", "--data", "shard-{index}"] + options
  :started(process) = exec.start(exec.any_program(program, arguments), exec.Start {
    output: :pipe,
    error: log,
    settings: [exec.EnvVar { name: "STET_MEMORY", value: memory }],
  }) else panic("the server didn't start")

  output = Exec.stream(process, :output) else panic("the server's output isn't a pipe")
  var lines = listener.wrap_outgoing(output, 2m)
  var printed = List<Printed>()
  while not (printed.last()?.text.starts_with("listening") else false) {
    printed.push(Printed { text: lines.read_line(10_000).utf8_lossy(), at: Clock.monotonic() })
  }

  port =
    printed.last()?.text.cut_last(':').1?.to_int() else panic("the server didn't give its port")
  Shard { process, port: net.Port(port), printed }
}

pub fn Shard.stop(self) {
  if exec.stop(@process, :term, 10s) is not :exited(0) { panic("the server didn't stop cleanly") }
}

pub fn Shard.kill(self) { _ = exec.stop(@process, :kill, 10s) }

pub type Client { socket: net.Conn, pub connection: listener.Connection }

pub fn Shard.connect(self) -> Client {
  socket = net.connect("127.0.0.1", @port)
  connection = listener.wrap_outgoing(socket.id(), 60s)
  Client { socket, connection }
}

pub fn Client.ask(edit self, request: Str) -> Text {
  @connection.send("{request}\n")
  @connection.read_line(2 << 20).utf8_lossy()
}

pub fn Shard.ask_once(self, request: Str) -> Text {
  var client = @connect()
  client.ask(request)
}

pub fn Client.must_get(edit self, request: Str, wanted: Str) {
  reply = @ask(request)
  if reply != wanted {
    panic("{request.first_bytes(80)} gave {reply.first_bytes(80)}")
  }
}

pub fn Client.wait_for(edit self, request: Str, wanted: Str) {
  for _ in 0..300 {
    if @ask(request) == wanted { return }
    _ = tasks.sleep(100ms)
  }

  panic("{request} never gave {wanted}")
}

pub fn Client.wait_until_retired(edit self, id: Str) { @wait_for("FETCH {id}", "ERR missing") }

pub fn longest_key(n: Int) -> Text { n.zero_pad(100) }

// Keys that begin alike take less memory, and these don't.
pub fn scattered_key(n: Int, size: Int) -> Text {
  codec.hex(hashes.sha512("{n}")).first_bytes(size)
}

pub fn one_of<T: Copy>(choices: [T]) -> T { choices[Random.below(choices.size)] }

// Many connections, which share out a list of requests and send 50 of them at a time.
pub type Crowd { members: List<Member> }
type Member { client: Client, replies: List<Text> = [] }

const requests_at_once = 50

pub fn Shard.connect_crowd(self, size: Int) -> Crowd {
  Crowd { members: List.filled_by(size, _ => Member { client: @connect() }) }
}

// Returns the replies in the order of the requests. It fails if a connection is lost.
pub fn Crowd.ask(edit self, requests: [Text]) -> List<Text> {
  share = requests.size.ceil_div(@members.size)
  tasks.each(edit @members, (index, member) => {
    member.replies.clear()
    edit connection = member.client.connection
    start = min(index * share, requests.size)
    for batch in requests[start..].first_items(share).chunks(requests_at_once) {
      connection.send(batch.join("\n") + "\n")
      for _ in batch {
        member.replies.push(connection.read_line(2 << 20).utf8_lossy())
      }
    }
  })

  @members.flat_map(member => member.replies)
}

// Each reply has to begin with `wanted`.
pub fn Crowd.must_get(edit self, requests: [Text], wanted: Str) {
  for at, reply in @ask(requests) {
    if not reply.starts_with(wanted) { panic("{requests[at].first_bytes(200)} gave {reply}") }
  }
}

// Prepares these versions, and returns those that there was room for.
pub fn Crowd.prepare(edit self, ids: [Text], value: Str) -> List<Text> {
  var prepared = List<Text>()
  for at, reply in @ask(ids.map(id => "PREPARE {id} {value}")) {
    match reply {
      "OK" => prepared.push(ids[at])
      "ERR full" => {}
      else => panic("a prepare gave {reply}")
    }
  }

  prepared
}

// Prepares `id_for(0)`, `id_for(1)` and so on until memory is full, and returns those that fitted.
pub fn Crowd.fill(edit self, value: Str, id_for: fn(Int) -> Text) -> List<Text> {
  var prepared = List<Text>()
  loop {
    ids = List.filled_by(1_750, i => id_for(prepared.size + i))
    fitted = @prepare(ids, value)
    prepared.extend(fitted)
    if fitted.size < ids.size { return prepared }
  }
}

// However a shard was filled, a rescuer can abort this many leads that never arrived.
pub fn Crowd.must_abort_unseen_leads(edit self) {
  @must_get(List.filled_by(1_000, n => "ABORT {scattered_key(-1 - n, 100)}@1"), "OK")
}
