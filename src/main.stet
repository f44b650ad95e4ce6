// shard --listen HOST:PORT [--data DIR] [--remember N]
//
// A shard that helps readers see all of a multi-shard update or none of it. README.md describes
// its protocol.
import cli
import net
import system
import tasks
import server/config
import server/listener
import server/saved_state
import ./pins { Pins }
import ./reads { OpenRead, SharedPins }
import ./retiring { Remember }
import ./room { Room, SharedRoom }
import ./state { State, database }
import ./talk
import ./upgrading

// Every first read is one that makes its pin, and nothing else can move a pin.
claim never uses State.first_read except [OpenRead.get]
claim never uses SharedPins.add except [OpenRead.get]

// A pin is of the version that's current as it's made, with no wait since the store was read.
claim before SharedPins.add(_, key, pin) inside reads.without_waiting {
  any saved_state.Database<State>.state(_) returned saved {
    pin == reads.pin_for(saved.first_read(key), pin.expires)
  }
}

// Whatever asks for memory leaves the room that commits, aborts and sweeps will need.
claim never uses config.has_memory_for_growth except [
  room.has_room_for_new_id,
  room.has_room_for_large_read,
]

// Nothing retires a version without asking whether a read needs it.
claim never uses State.retire except [retiring.sweep_batch]

data Options is cli.Cli {
  listen: net.Address,           // where clients connect
  data: cli.File?,               // the folder that holds the versions (data by default)
  remember: Remember = 100_000,  // how many retired versions still count as committed
}

fn serve(address: net.Address, remember: Remember) {
  has_listened = listener.serve(
    address.host,
    address.port,
    talk.options,
    port => Console.line("listening on {address.line_with_port(port)}"),
    connection => talk.handle_connection(edit connection),
    talk.send_goodbye,
    background: () => retiring.run(remember),
  )
  if not has_listened { tasks.quit(1) }
}

// The exit code is 2 for a bad option, 3 if the data is in use, 4 if it's damaged, and 1 for any
// other failure.
fn main() {
  system.private_file_modes()  // so that this machine's other users can't read what it saves
  options = cli.read<Options>("shard")
  folder: Path = options.data?.path() else "data"
  with saved_state.Store = database.open_in(folder),
      SharedPins = Pins.new(),
      SharedRoom = Room.new() {
    database.upkeep().run(() => {
      upgrading.run()
      serve(options.listen, options.remember)
    })
  }
}
