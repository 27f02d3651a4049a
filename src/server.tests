// These tests call the server directly, since a scene can't send 10,000 changes in a minute.
import net { fake_sender }

// Returns the simulated time in the reply.
fn Server.ask(edit self, request: Str, now: MonotonicTime) -> Int {
  line = @reply_to(fake_sender([127, 0, 0, 1], 5000), request, now) else panic("that's a request")
  json.parse(line).at("status").at("seconds").int()
}

fn Server.send_changes(edit self, count: Int, now: MonotonicTime) {
  for id in 0..count { _ = @ask("#{id} advance 0", now) }
}

test "repeats of older changes don't push out one that's still within its minute" {
  start = Clock.monotonic()
  var server = Server.new(0, start)
  server.send_changes(9999, start)
  expect server.ask("#x advance 60", start + 30s) == 60
  server.send_changes(9999, start + 31s)
  _ = server.ask("#y advance 0", start + 61s)
  expect server.ask("#x advance 60", start + 62s) == 60
}

test "a request with an empty id isn't remembered" {
  now = Clock.monotonic()
  var server = Server.new(0, now)
  _ = server.reply_to(fake_sender([127, 0, 0, 1], 5000), "# power off", now)
  expect server.replies.size() == 0
}

test "a change that's made again after its minute is remembered as the newest" {
  start = Clock.monotonic()
  var server = Server.new(0, start)
  expect server.ask("#x advance 60", start) == 60
  server.send_changes(9999, start + 30s)
  expect server.ask("#x advance 60", start + 60s) == 120
  _ = server.ask("#y advance 0", start + 61s)
  expect server.ask("#x advance 60", start + 62s) == 120
}

test "a poll isn't remembered" {
  now = Clock.monotonic()
  var server = Server.new(0, now)
  _ = server.reply_to(fake_sender([127, 0, 0, 1], 5000), each("#1 status", "#1 timetable"), now)
  expect server.replies.size() == 0
}
