// Handles one connection. A write gets its reply once it's on disk. A read sees only what's on
// disk, and so never waits for a write.
import error
import net
import server/listener
import server/saved_state
import ./mending
import ./notes { Key, Version }
import ./protocol { Query, Write }
import ./reads { OpenRead, SharedPins }
import ./refusal { Refusal }
import ./room
import ./state { State, database }

const ids_per_page = 1_000
const max_copied_value_size = 16 << 10

// A reply is held until its client has taken it. A long value is sent straight from the store's
// row, or readers that stop taking their replies would use up the memory that others need.
type Reply = line(Text) | long(start: Text, row: Frozen<Version>)

pub const options: listener.Options = listener.Options {
  idle_timeout: 10m,
  request_read_timeout: 60s,
  shutdown_timeout: 4s,
  http: true,  // The listener would take a prepare of "HTTP/2" for a browser, so we check instead.
  files_per_connection: 0,
  memory_per_connection: 3 << 18,  // the largest reply that's copied, and the largest read's keys
}

pub fn handle_connection(edit connection: listener.Connection) {
  // No reply is still held back when the connection begins to wait for the disk.
  claim before saved_state.Database.change(_, _, _) {
    after listener.Connection.send(_, _) returned _ { listener.Connection.flush returned _ }
  }

  var open_read: OpenRead? = none, is_first = true
  loop {
    connection.mark_idle()  // A shutdown doesn't wait for a connection that is between requests.
    line = connection.read_line(protocol.max_line_size)
    if is_first and protocol.is_from_browser(line) {
      return send(edit connection, :line(protocol.refusal_reply(:unknown)))
    }

    is_first = false

    reply = respond(edit connection, line, edit open_read) catch e {
      match e {
        // The client may be speaking another protocol, so its later lines mustn't run as commands.
        Refusal(:unknown) => return send(edit connection, :line(protocol.refusal_reply(:unknown)))
        Refusal(reason) => :line(protocol.refusal_reply(reason))
        listener.EndReason(reason) => fail reason
        error.Error(failure) => {
          Log.line("can't save a change: {failure}")
          is_full = failure.status == 507 and failure.had_no_effect()
          :line(if is_full { protocol.refusal_reply(:full) } else { protocol.down_reply })
        }
      }
    }

    send(edit connection, reply)
  }
}

fn send(edit connection: listener.Connection, take reply: Reply) {
  match take reply {
    :line(text) => connection.send(text + "\n")
    :long(start, row) => {
      version: Version = row
      connection.send(start)
      connection.send(version.value)
      connection.send("\n")
    }
  }
}

fn line_or_long_reply(key: Key, found: Frozen<Version>?) -> Reply {
  row = found else return :line(protocol.version_reply(key, none))
  version: Version = row
  if version.value.size > max_copied_value_size {
    return :long(protocol.reply_before_value(key, version), row)
  }

  :line(protocol.version_reply(key, version))
}

fn respond(edit connection: listener.Connection, line: [u8], edit open_read: OpenRead?) -> Reply {
  match protocol.parse(line) {
    :write(request) => {
      connection.flush()  // `send` holds replies back while more requests are waiting.
      :line(save(request))
    }
    :query(request) => at_once(() => answer(request, edit open_read))
  }
}

// A reader never waits for a writer, since code in `work` that might wait doesn't compile.
fn at_once(work: nonblocking fn() -> Reply fails Refusal) -> Reply { work() }

fn save(request: Write) -> Text {
  // A write is only confirmed once the store has saved it, and the readers have no say in it.
  claim if succeeds { saved_state.Database.change returned _ }
  claim never uses SharedPins

  claim if succeeds {
    match request {
      :prepare(_, _) => State.prepare returned _
      :commit((key, _)) => any State.commit(_, _) returned number { result == "OK {key}@{number}" }
      :commit_based(based) => any State.commit_based(_, _) returned outcome {
        (outcome is :committed(number) and result == "OK {based.id.0}@{number}")
          or (outcome is :changed and result == "ERR changed")
      }
      :abort(_) => State.abort returned _
    }
  }

  // It makes the change that was asked for, and no other.
  claim before State.prepare(_, key, version, _) { request == :prepare(key, version) }
  claim before State.commit_based(_, based) { request == :commit_based(based) }
  claim before State.commit(_, id) { request == :commit(id) }
  claim before State.abort(_, id) { request == :abort(id) }

  match request {
    :prepare(key, version) => {
      // After the clock is set back, the store's own time stands still, so this age would be low.
      room.save_if_admitted(request, state => state.prepare(key, version, Clock.now()))
      protocol.ok_reply
    }
    :commit(id) => {
      number = room.save_if_admitted(request, state => state.commit(id))
      protocol.commit_reply(id.0, number)
    }
    :commit_based(based) => {
      outcome = room.save_if_admitted(request, state => state.commit_based(based))
      match outcome {
        :committed(number) => protocol.commit_reply(based.id.0, number)
        :changed => protocol.changed_reply
      }
    }
    :abort(id) => {
      room.save_if_admitted(request, state => state.abort(id))
      protocol.ok_reply
    }
  }
}

fn answer(request: Query, edit open_read: OpenRead?) -> Reply {
  proved require if request is :check(gathered) { notes.has_one_note_each(gathered) }

  match request {
    :pending(after) =>
      :line(protocol.page_reply(database.state().prepared_after(after, ids_per_page)))
    :stale(min_age, after) => {
      page = database.state().stale_after(min_age, Clock.now(), after, ids_per_page)
      :line(protocol.page_reply(page))
    }
    :status(id) => {
      state = database.state()
      :line(protocol.status_reply(state.status(id), state.age(id, Clock.now())))
    }
    :open => {
      open_read = reads.open()
      :line(protocol.ok_reply)
    }
    :get(key) => {
      edit current_read = open_read else fail Refusal.not_open
      line_or_long_reply(key, current_read.get(key))
    }
    :check(gathered) => :line(protocol.check_reply(mending.versions_to_fetch(gathered)))
    :fetch(id) => line_or_long_reply(id.0, database.state().fetch(id) else fail Refusal.missing)
    :close => {
      open_read = none
      :line(protocol.ok_reply)
    }
  }
}

pub fn send_goodbye(socket: net.Conn, reason: listener.EndReason) {
  match reason {
    :full => _ = Net.write(socket, "{protocol.busy_reply}\n")
    :too_long => _ = Net.write(socket, "{protocol.too_long_reply}\n")
    :draining | :idle | :stopped(_) | :closed | :aborted => {}
  }
}
