// Serves the port that phones and devices use. One task owns the Broker, and reads the desk's
// latest records for each datagram that it handles.
import net
import tasks
import ./broker { Broker }
import ./hotel { database }
import ./notices { Notices }
import ./view { Now }
import ./wire

// This is how late a goodbye can be.
const sweep_interval = 200ms

// Each update brings an acknowledgment, so reading has to outpace sending or the socket overflows.
const max_reads_per_update = 16

// Returns when it's canceled, or if the socket fails.
pub fn serve(socket: net.Socket) {
  // The only update that's sent is the one that `work` last returned, and it goes to that phone.
  claim before wire.send(_, to, reply) {
    reply is not :update(_)
      or (last Broker.work returned some((phone, update))
        and phone == to
        and identical(update, reply))
  }

  var broker = Broker.new(), next_sweep = Clock.monotonic()
  while tasks.yield_now() {
    now = Now.read()
    for subject in Notices.take_all() { broker.notice(database.state(), subject, now) }
    if now.steady >= next_sweep {
      broker.sweep(database.state(), now)
      next_sweep = now.steady + sweep_interval
    }

    if broker.work(database.state(), now, broker.has_memory()) is some((phone, update)) {
      wire.send(socket, phone, update)
    }

    limit = if broker.has_work() { 0s } else { next_sweep - Clock.monotonic() }
    if not answer_requests(socket, edit broker, limit) { return }
  }
}

// Waits up to `limit` for the first request. Returns false if it's time to stop.
fn answer_requests(socket: net.Socket, edit broker: Broker, limit: Duration) -> Bool {
  for count in 0..max_reads_per_update {
    match wire.receive(socket, if count == 0 { limit } else { 0s }) {
      :datagram(datagram) => {
        reply = broker.respond(database.state(), datagram, Now.read()) else continue
        wire.send(socket, datagram.sender, reply)
      }
      :nothing => break
      :stopped => return false
    }
  }

  true
}
