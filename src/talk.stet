// Handles one connection. A write gets its reply once it's on disk. A read sees only what's on
// disk, and so never waits for a write.
import error
import net
import server/listener
import server/rules
import ./mending
import ./protocol
import ./refusal { Refusal }
import ./state { database }

pub const options: listener.Options = listener.Options {
  idle_timeout: 10m,
  request_read_timeout: 60s,
  shutdown_timeout: 4s,
}

pub fn handle_connection(edit connection: listener.Connection) {
  loop {
    connection.mark_idle()  // A shutdown doesn't wait for a connection that is between requests.
    line = connection.read_line(protocol.max_line_size)
    reply = respond(line) catch e {
      match e {
        // The client may be speaking another protocol, so its later lines mustn't run as commands.
        Refusal(:unknown) => return connection.send("ERR unknown\n")
        Refusal(reason) => "ERR {reason.name}"
        error.Error(failure) => {
          Log.line("can't save a change: {failure}")
          if failure.status == 507 and failure.had_no_effect() { "ERR full" } else { "ERR down" }
        }
      }
    }

    connection.send("{reply}\n")
  }
}

fn respond(line: [u8]) -> Text {
  match protocol.parse(line) {
    :prepare(key, version) => {
      database.change(rules.no_caller(), (state, _) => state.prepare(key, version))
      "OK"
    }
    :commit(id) => {
      number = database.change(rules.no_caller(), (state, tx) => {
        tx.allow_when_full()  // An update that every shard has prepared must be able to finish.
        state.commit(id)
      })

      "OK {id.key}@{number}"
    }
    :get(key) => protocol.version_reply(key, database.state().first_read(key))
    :check(gathered) => protocol.check_reply(mending.versions_to_fetch(gathered))
    :fetch(id) =>
      protocol.version_reply(id.key, database.state().fetch(id) else fail Refusal.missing)
  }
}

pub fn send_goodbye(socket: net.Conn, reason: listener.EndReason) {
  match reason {
    :full => _ = Net.write(socket, "ERR busy\n")
    :too_long => _ = Net.write(socket, "ERR too_long\n")
    :draining | :idle | :stopped(_) | :closed | :aborted => {}
  }
}
