// Tries the built server over real sockets: the longest advance, many callers and the top speed.
// It runs with the program's path in PROGRAM and a free port in PORT.
import exec
import json
import net
import settings
import tasks

const week = 604_800

fn connect(port: net.Port) -> net.Socket {
  :ok(socket) = Udp.connect("127.0.0.1", port) else panic("there's no socket to spare")
  socket
}

// Returns the simulated time in the reply.
fn ask(socket: net.Socket, request: Str) -> Int {
  :sent = Udp.write(socket, request) else panic("couldn't send {request}")
  var reply = List<u8>()
  :ok(_, _) = tasks.limit_waits(20s, () => Udp.receive(socket, edit reply, 4096))
    else panic("no reply to {request}")
  json.parse(reply).at("status").at("seconds").int()
}

fn with_server<E>(port: net.Port, speed: Int, work: fn() fails E) {
  program = Env.get("PROGRAM") else panic("PROGRAM isn't set")
  command = exec.any_program(program, ["--port", "{port.number()}", "--speed", "{speed}"])
  :started(server) = exec.start(command, exec.Start { output: :pipe, error: :inherit })
    else panic("the server didn't start")
  if Exec.stream(server, :output)?.next() is none { panic("the server didn't start") }
  work()
  if exec.stop(server, :term, 10s) is not :exited(0) { panic("the server didn't stop cleanly") }
}

fn check_longest_advance(port: net.Port) {
  socket = connect(port)
  for demand in [0, 200, 700, 10_000] {
    for request in ["reset", "demand {demand}"] { _ = ask(socket, request) }
    if ask(socket, "advance {week}") != week { panic("a week didn't pass") }
  }
}

// Between them they make more changes than the server remembers, and send each one twice.
fn check_many_callers(port: net.Port) {
  _ = ask(connect(port), "reset")
  _ = tasks.map_index(50, _ => {
    socket = connect(port)
    for id in 0..300 {
      request = "#{id} advance 1"
      if ask(socket, request) != ask(socket, request) { panic("a repeat got a new reply") }
    }
  })

  if ask(connect(port), "status") != 50 * 300 { panic("a change was lost or repeated") }
}

fn check_memory_of_changes(port: net.Port) {
  socket = connect(port)
  _ = ask(socket, "reset")
  for id in 1..=10_001 { _ = ask(socket, "#m{id} advance 1") }
  if ask(socket, "#m2 advance 1") != 2 { panic("fewer than 10,000 changes were remembered") }
  if ask(socket, "#m1 advance 1") != 10_002 { panic("more than 10,000 changes were remembered") }
}

fn check_top_speed(port: net.Port) {
  socket = connect(port)
  before = ask(socket, "status")
  _ = tasks.sleep(1500ms)
  if ask(socket, "status") - before < 86_400 * 3 / 2 { panic("the plant fell behind") }
}

fn main() {
  port = settings.port("PORT") else panic("PORT isn't set")
  with_server(port, speed: 0, () => {
    check_longest_advance(port)
    check_many_callers(port)
    check_memory_of_changes(port)
  })

  with_server(port, speed: 86_400, () => check_top_speed(port))
}
