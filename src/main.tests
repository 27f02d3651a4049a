// How the server starts and stops. The other tests that run the real main are in scenes/.
import server/scenarios { checkpoint, send_sigterm, wait }
import ./scenes/helpers { ask, with_server }

with scenarios

// Only this file can name main, so every scene starts the server through here.
pub fn with_options(options: [Str], scenario: fn()) {
  scenarios.run(main, settings: options, scenario)
}

test "the server stops cleanly when it's told to" {
  with_server(() => {
    _ = ask("status")
    since = checkpoint()
    send_sigterm()
    expect since.exit_codes() == [0]
  })
}

test "a bad option exits with 2, and a port that's taken with 1" {
  with_server(() => {
    for options in ["", "--port x", "--port 8091 --speed -1", "--port 8091 --speed 86401"] {
      expect scenarios.run_command(options).exit_code == 2
    }

    expect scenarios.run_command("--port 8090").exit_code == 1
  })
}

test "the server exits with 1 if its socket fails" {
  with_server(() => {
    since = checkpoint()
    Udp.receive.answer_next(:closed)
    wait(2s)
    expect since.exit_codes() == [1]
  })
}
