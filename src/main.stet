// oxygen-plant --port PORT [--speed N]
//
// Simulates a hospital's oxygen plant, and answers requests about it over UDP.
//
// It listens only on this machine. Any caller can cut the power, and on an open network a forged
// sender's address would aim the replies, which are much larger than the requests, at someone else.
must only panic explicitly

import cli
import io
import net
import serving
import tasks
import ./pace { Speed }
import ./server { Server }

const host: Host = "127.0.0.1"
const max_datagram_size = 512

// All that's ever sent is the server's reply to the latest datagram, to the caller that it's for.
claim before Udp.reply(_, to, bytes) {
  last Server.reply_to(_, sender, _, _) returned some(line) and to == sender and bytes == line.bytes
}

// A request is credited to the caller that sent it, and comes after the time that was due by then.
claim before Server.reply_to(_, sender, _, now) {
  (last Udp.receive returned :ok(_, caller) and sender == caller)
    and (last Server.catch_up(_, until) returned _ and until == now)
}

claim never uses Udp except [net.listen_udp, Udp.receive, Udp.reply]

// Simulates a hospital's oxygen plant.
data Options is cli.Cli {
  port: net.Port,    // the UDP port to listen at, on this machine
  speed: Speed = 1,  // simulated seconds for each real one, or 0 to move only when told
}

// Runs the plant up to the present, and returns that time, or none if it's canceled first. After a
// stall that can take a while, so a signal to stop is heard between the pieces.
fn run_to_present(edit server: Server) -> MonotonicTime? {
  claim if result is some(now) { server.is_up_to_date(now) }

  loop {
    now = Clock.monotonic()
    if server.catch_up(now) { return now }
    if not tasks.yield_now() { return none }
  }
}

// One task owns the plant, so requests take effect one at a time, in the order that they arrive.
// Returns when it's canceled or the socket fails.
fn serve(socket: net.Socket, speed: Speed) {
  var server = Server.new(speed, Clock.monotonic())
  while not tasks.is_canceled() {
    var datagram = List<u8>()

    // Waking each second keeps work from piling up for the first caller after a quiet spell.
    received = tasks.limit_waits(1s, () => Udp.receive(socket, edit datagram, max_datagram_size))
    now = run_to_present(edit server) else return
    match received {
      :ok(_, sender) => if server.reply_to(sender, datagram, now) is some(reply) {
        _ = Udp.reply(socket, sender, reply)  // A caller that gets no reply asks again.
      }
      :refused | :timed_out | :canceled => {}
      :closed | :malformed => return
    }
  }
}

fn main() -> u8 {
  Options { port, speed } = cli.read<Options>("oxygen-plant") catch e { return cli.report(e) }
  _serving = serving.begin()
  socket = net.listen_udp(host, port) catch e { return io.report(1, "oxygen-plant: {e}") }
  Console.line("ready")
  was_told_to_stop = tasks.cancel_when(
    () => {
      serve(socket, speed)
      tasks.is_canceled()
    },
    () => { _ = Signal.wait_for_term() },
  )
  if was_told_to_stop { 0 } else { io.report(1, "oxygen-plant: the socket failed") }
}
