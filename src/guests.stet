// Serves the port that phones and devices use. One task owns the Broker, and reads the desk's
// latest records for each datagram that it handles.
import net
import ./broker { Broker }
import ./hotel { database }
import ./view { Now }
import ./wire

// Returns when it's canceled, or if the socket fails.
pub fn serve(socket: net.Socket) {
  var broker = Broker.new()
  loop {
    match wire.receive(socket) {
      :datagram(datagram) => if broker.respond(database.state(), datagram, Now.read())
          is some(reply) {
        wire.send(socket, datagram.sender, reply)
      }
      :nothing => {}
      :stopped => return
    }
  }
}
