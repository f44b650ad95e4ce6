// Talks to a built shard. Each method fails if a connection is lost, and each `must_` one panics
// at a wrong reply.
import net
import tasks
import server/listener
import ./samples { scattered_key }

const requests_at_once = 50
const max_wait = 30s

// A single request goes on a client's first connection. A list is shared out among all of them.
pub type Client { links: List<Link> }
type Link { socket: net.Conn, connection: listener.Connection, replies: List<Text> = [] }

pub fn connect(port: net.Port, connections: Int) -> Client {
  Client {
    links: List.filled_by(connections, _ => {
      socket = net.connect("127.0.0.1", port)
      connection = listener.wrap_outgoing(socket.id(), 60s)
      Link { socket, connection }
    }),
  }
}

fn Link.next_reply(edit self) -> Text { @connection.read_line(2 << 20).utf8_lossy() }

// ## Asking

// Sends this text as it is, and leaves any replies unread.
pub fn Client.send(edit self, text: Str) {
  @links[0].connection.send(text)
  @links[0].connection.flush()
}

pub fn Client.close_its_side(self) { _ = Net.shutdown(@links[0].socket) }

pub fn Client.next_reply(edit self) -> Text { @links[0].next_reply() }

pub fn Client.ask(edit self, request: Str) -> Text {
  @send("{request}\n")
  @next_reply()
}

// Returns the replies in the order of the requests.
pub fn Client.ask_each(edit self, requests: [Text]) -> List<Text> {
  share = requests.size.ceil_div(@links.size)
  tasks.each(edit @links, (index, link) => {
    link.replies.clear()
    start = min(index * share, requests.size)
    for batch in requests[start..].first_items(share).chunks(requests_at_once) {
      link.connection.send(batch.join("\n") + "\n")
      for _ in batch {
        reply = link.next_reply()
        link.replies.push(reply)
      }
    }
  })

  @links.flat_map(link => link.replies)
}

// ## Checking replies

fn must_match(request: Str, reply: Str, is_right: Bool) {
  if not is_right {
    panic("{request.first_bytes(200)} gave {reply.first_bytes(200)}")
  }
}

pub fn Client.must_get(edit self, request: Str, wanted: Str) {
  reply = @ask(request)
  must_match(request, reply, reply == wanted)
}

pub fn Client.must_get_each(edit self, requests: [Text], wanted: Str) {
  for at, reply in @ask_each(requests) { must_match(requests[at], reply, reply == wanted) }
}

// The shard has to close the connection, with nothing more to read.
pub fn Client.must_be_closed(edit self) {
  unread = @links[0].connection.read_some(200) catch :closed { return }
  panic("a connection that should be closed gave {unread.utf8_lossy()}")
}

// Each of these writes has to succeed, in whatever order they arrive.
pub fn Client.must_confirm(edit self, writes: [Text]) {
  for at, reply in @ask_each(writes) { must_match(writes[at], reply, confirms(writes[at], reply)) }
}

// A commit's reply has its own id, or a newer one of its record.
fn confirms(write: Str, reply: Str) -> Bool {
  (key, digits) = (write.strip_prefix("COMMIT ") else return reply == "OK").cut('@')
  reply.strip_prefix("OK {key}@")?.to_int() is some(current)
    and digits?.to_int() is some(committed)
    and current >= committed
}

// Opens a read and gets these records, none of which has been committed yet.
pub fn Client.must_open_read(edit self, keys: [Text]) {
  @must_get("OPEN", "OK")
  requests = keys.map(key => "GET {key}")
  for at, reply in @ask_each(requests) {
    must_match(requests[at], reply, reply == "OK {keys[at]}@0")
  }
}

// All of these requests have to get `wanted` within `max_wait`.
pub fn Client.wait_for(edit self, requests: [Text], wanted: Str) {
  deadline = Clock.monotonic() + max_wait
  for batch in requests.chunks(1_000) {
    while @ask_each(batch).find_last_where(reply => reply != wanted) is some(at) {
      // It's cheaper to wait on one than to keep sending them all.
      while @ask(batch[at]) != wanted {
        if Clock.monotonic() > deadline { panic("{batch[at]} never gave {wanted}") }
        _ = tasks.sleep(200ms)
      }
    }
  }
}

pub fn Client.wait_until_retired(edit self, ids: [Text]) {
  @wait_for(ids.map(id => "FETCH {id}"), "ERR missing")
}

// ## Full shards

// Prepares a version for each note, and returns the notes that there was room for.
pub fn Client.prepare_each(edit self, notes: [Text], value: Str) -> List<Text> {
  var prepared = List<Text>()
  for at, reply in @ask_each(notes.map(note => "PREPARE {note} {value}")) {
    must_match("PREPARE {notes[at]}", reply, reply == "OK" or reply == "ERR full")
    if reply == "OK" { prepared.push(notes[at]) }
  }

  prepared
}

// Prepares `note_for(0)`, `note_for(1)` and so on, with each value in turn until there's no room
// for it. Returns the notes that fitted. Many at once is faster, but may leave gaps at the end.
pub fn Client.fill(
  edit self,
  values: [Str],
  note_for: fn(Int) -> Text,
  at_once: Int = 1,
) -> List<Text> {
  var prepared = List<Text>()
  for value in values {
    loop {
      fitted = @prepare_each(List.filled_by(at_once, i => note_for(prepared.size + i)), value)
      prepared.extend(fitted)
      if fitted.size < at_once { break }
    }
  }

  prepared
}

// However a shard was filled, a rescuer can abort this many leads that never arrived.
pub fn Client.must_abort_unseen_leads(edit self) {
  @must_confirm(List.filled_by(1_000, n => "ABORT {scattered_key(-1 - n, 100)}@1"))
}
