// What the scenes share. A scene is a test that runs the real main on a simulated network and
// clock, and each other file in this folder has those for one subject.
import json
import server/scenarios { HostProcess, udp_connect_to, wait, write_bytes }
import ../listing { ListedBooking }
import ../main { with_options }
import ../server { Reply }
import ../status { Status }

pub const callers: List<Text> = ["ann", "bob", "cat"]

pub fn with_server(scenario: fn()) { with_speed("0", scenario) }

pub fn with_speed(speed: Str, scenario: fn()) {
  with_options(["--port", "8090", "--speed", speed], () => {
    for caller in callers { udp_connect_to(caller, 8090) }
    scenario()
  })
}

// Starts a server that can be suspended, and has this caller talk to it from now on.
pub fn start_second_server(speed: Int, caller: Str = "ann") -> HostProcess {
  process = scenarios.start_command("--port 8091 --speed {speed}")
  udp_connect_to(caller, 8091)
  wait(100ms)
  process
}

// Suspends the server for this long, and then resumes it.
pub fn stall(process: HostProcess, length: Duration) {
  process.signal(:stop)
  wait(length)
  process.signal(:cont)
}

// Sends a datagram, and returns the reply, which is empty if none came.
pub fn send(datagram: [u8], caller: Str = "ann") -> Text {
  write_bytes(caller, datagram, 100ms).bytes().utf8_lossy()
}

pub fn ask(request: Str, caller: Str = "ann") -> Status {
  json.decode<Reply>(send(request, caller)).status else panic("the request was refused")
}

pub fn ask_all(requests: [Str]) {
  for request in requests { _ = ask(request) }
}

// Returns the booking's number.
pub fn book(request: Str, caller: Str = "ann") -> Int {
  json.decode<Reply>(send(request, caller)).booked else panic("nothing was booked")
}

pub fn book_all(requests: [Str]) {
  for request in requests { _ = book(request) }
}

pub fn listed(request: Str = "timetable") -> List<ListedBooking> {
  json.decode<Reply>(send(request)).timetable else panic("nothing was listed")
}

pub fn refusal(request: Str) -> Text {
  json.decode<Reply>(send(request)).error else panic("the request wasn't refused")
}

// Returns what a repeat should get, if this was the first reply.
pub fn marked(first: Str) -> Text { first.trim_suffix("}\n") + `,"is_repeat":true}` + "\n" }

pub fn is_marked(reply: Str) -> Bool { reply.contains("is_repeat") }

// From a fresh plant, this uses up bank a and leaves a sixtieth of a litre in bank b.
pub fn leave_trace_in_bank_b() {
  ask_all(["power off", "demand 10000", "advance 1490", "demand 3799", "advance 1"])
}

// A busy day shift, with a six-hour power cut in it.
pub const bad_day: [Str] = [
  "daily 7:00 demand 450",
  "daily 22:00 demand 150",
  "at 9:00 power off",
  "at 15:00 power on",
]
