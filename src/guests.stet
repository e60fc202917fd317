// Serves the port that phones and devices use. One task owns the Broker, and reads the desk's
// latest records for each datagram that it handles.
import net
import tasks
import ./broker { Broker }
import ./hotel { database }
import ./view { Now }
import ./wire

// This is how late a goodbye can be.
const sweep_interval = 200ms

// Returns when it's canceled, or if the socket fails.
pub fn serve(socket: net.Socket) {
  var broker = Broker.new(), next_sweep = Clock.monotonic()
  loop {
    now = Now.read()
    if now.steady >= next_sweep {
      broker.sweep(now)
      next_sweep = now.steady + sweep_interval
    }

    match tasks.limit_waits(next_sweep - now.steady, () => wire.receive(socket)) {
      :datagram(datagram) => if broker.respond(database.state(), datagram, Now.read())
          is some(reply) {
        wire.send(socket, datagram.sender, reply)
      }
      :nothing => {}
      :stopped => return
    }
  }
}
