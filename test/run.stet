// Tries the built server over real sockets: the longest advance, a full timetable, many callers,
// the top speed and a stall.
// It runs with the program's path in PROGRAM and a free port in PORT.
import exec
import json
import net
import settings
import tasks

const week = 604_800

fn connect(port: net.Port) -> net.Socket {
  :ok(socket) = Udp.connect("127.0.0.1", port) else panic("there's no socket to spare")
  socket
}

fn send(socket: net.Socket, request: Str) -> List<u8> {
  :sent = Udp.write(socket, request) else panic("couldn't send {request}")
  var reply = List<u8>()
  :ok(_, _) = tasks.limit_waits(20s, () => Udp.receive(socket, edit reply, 65_536))
    else panic("no reply to {request}")
  reply
}

fn seconds_in(reply: [u8]) -> Int { json.parse(reply).at("status").at("seconds").int() }

// Returns the simulated time in the reply.
fn ask(socket: net.Socket, request: Str) -> Int { seconds_in(send(socket, request)) }

fn with_server<E>(port: net.Port, speed: Int, work: fn(exec.Child) fails E) {
  program = Env.get("PROGRAM") else panic("PROGRAM isn't set")
  command = exec.any_program(program, ["--port", "{port.number()}", "--speed", "{speed}"])
  :started(server) = exec.start(command, exec.Start { output: :pipe, error: :inherit })
    else panic("the server didn't start")
  if Exec.stream(server, :output)?.next() is none { panic("the server didn't start") }
  work(server)
  if exec.stop(server, :term, 10s) is not :exited(0) { panic("the server didn't stop cleanly") }
}

fn check_longest_advance(port: net.Port) {
  socket = connect(port)
  for demand in [0, 200, 700, 10_000] {
    for request in ["reset", "demand {demand}"] { _ = ask(socket, request) }
    if ask(socket, "advance {week}") != week { panic("a week didn't pass") }
  }
}

// The bookings are the widest to list, and so is the id, since JSON escapes each of its bytes.
fn check_full_timetable(port: net.Port) {
  socket = connect(port)
  _ = ask(socket, "reset")
  for i in 0..100 { _ = ask(socket, "daily {86_399 - 700 * i} demand 10000") }
  if ask(socket, "advance {week}") != week { panic("a week didn't pass") }
  reply = send(socket, "#{"\x01".repeat(501)} timetable")
  if json.parse(reply).at("timetable").item(99).at("next").int() != week + 17_099 {
    panic("the last booking wasn't listed")
  }
}

// Between them they send more commands than the server remembers, and send each one twice.
fn check_many_callers(port: net.Port) {
  _ = ask(connect(port), "reset")
  _ = tasks.map_index(50, _ => {
    socket = connect(port)
    for id in 0..300 {
      request = "#{id} advance 1"
      first = send(socket, request)
      marked = concat([first[..first.size - 2], `,"is_repeat":true}`, "\n"])
      if send(socket, request) != marked { panic("a repeat didn't get the first reply, marked") }
    }
  })

  if ask(connect(port), "status") != 50 * 300 { panic("a command was lost or repeated") }
}

fn check_memory_of_commands(port: net.Port) {
  socket = connect(port)
  _ = ask(socket, "reset")
  for id in 1..=10_001 { _ = ask(socket, "#m{id} advance 1") }
  if ask(socket, "#m2 advance 1") != 2 { panic("fewer than 10,000 commands were remembered") }
  if ask(socket, "#m1 advance 1") != 10_002 { panic("more than 10,000 commands were remembered") }
}

fn check_top_speed(port: net.Port) {
  socket = connect(port)
  before = ask(socket, "status")
  _ = tasks.sleep(1500ms)
  if ask(socket, "status") - before < 86_400 * 3 / 2 { panic("the plant fell behind") }
}

fn book_bad_day(socket: net.Socket) {
  for request in [
    "reset",
    "daily 7:00 demand 450",
    "daily 22:00 demand 150",
    "at 9:00 power off",
    "at 15:00 power on",
    "rewind",
  ] {
    _ = ask(socket, request)
  }
}

fn check_stall(port: net.Port) {
  var stalled = List<u8>()
  with_server(port, speed: 20_000, server => {
    socket = connect(port)
    book_bad_day(socket)
    if Exec.signal(server, :stop, false) is not :done { panic("the server wasn't suspended") }
    _ = tasks.sleep(3s)
    if Exec.signal(server, :cont, false) is not :done { panic("the server wasn't resumed") }
    stalled = send(socket, "status")
  })

  seconds = seconds_in(stalled)
  if seconds < 60_000 { panic("the stall wasn't made up") }
  with_server(port, speed: 0, _ => {
    socket = connect(port)
    book_bad_day(socket)
    for _ in 0..seconds / week { _ = ask(socket, "advance {week}") }
    if send(socket, "advance {seconds % week}") != stalled { panic("a stall changed the day") }
  })
}

fn main() {
  port = settings.port("PORT") else panic("PORT isn't set")
  with_server(port, speed: 0, _ => {
    check_longest_advance(port)
    check_full_timetable(port)
    check_many_callers(port)
    check_memory_of_commands(port)
  })

  with_server(port, speed: 86_400, _ => check_top_speed(port))
  check_stall(port)
}
