// DESK_KEY=… broker --listen HOST:PORT --desk HOST:PORT [--data DIR]
//
// A UDP broker that shows hotel guests only the devices that belong to their stay.
//
// A panic would end the whole broker, so no request may be able to overflow or go out of range.
must only panic explicitly

import cli
import keys
import net
import serving
import system
import tasks
import server/config
import server/saved_state
import ./desk
import ./guests
import ./hotel { database }
import ./notices { Board, Notices }
import ./privacy
import ./wire

// Each datagram is sent by one of the two loops, whose claims say what they may send.
claim never uses Udp except [wire.send, wire.receive, net.listen_udp]
claim never uses wire.send except [guests.serve, desk.serve]

// There's no way to the saved records around the check of the desk's key.
claim never uses saved_state.Database.change except [desk.respond]

data Options is cli.Cli {
  listen: net.Address,  // where phones and devices reach the broker
  desk: net.Address,    // where the front desk sends its commands
  data: cli.File?,      // the folder that holds the desk's records (data by default)
}

// Nothing slows down guesses at the key, since a datagram's sender can be forged.
fn read_desk_key() -> keys.Key {
  key = config.key("DESK_KEY")
  if not keys.has_min_size(key, 16) { fail config.invalid("DESK_KEY", "needs at least 16 bytes") }
  key
}

fn serve(options: Options, desk_key: keys.Key) {
  _serving = serving.begin()
  guest_socket = net.listen_udp(options.listen.host, options.listen.port)
  desk_socket = net.listen_udp(options.desk.host, options.desk.port)
  Console.line("ready")
  was_told_to_stop = tasks.cancel_when(
    () => {
      tasks.cancel_when(() => guests.serve(guest_socket), () => desk.serve(desk_socket, desk_key))
      tasks.is_canceled()
    },
    () => { _ = Signal.wait_for_term() },
  )
  if not was_told_to_stop { fail config.exit_error(1, "a socket failed") }
}

// The exit code is 2 for a bad setting, 3 if the data is in use, 4 if it's damaged, and 1 for any
// other failure.
fn main() {
  system.private_file_modes()
  options = cli.read<Options>("broker")
  desk_key = read_desk_key()
  data: Path = options.data?.path() else "data"
  with saved_state.Store = database.open_in(data), Notices = Board.new() {
    database.upkeep().run(() => serve(options, desk_key))
  }
}
