// Starts and stops the real main, on a simulated network, disk and clock. What it does in between
// is tested in main_tests/.
import server/scenarios { checkpoint, run_command, send_sigterm }
import ./testing/requests { desk_key }
import ./testing/sockets { desk_port, guest_port }

with scenarios

pub fn while_running(scenario: fn()) {
  addresses = ["--listen", "127.0.0.1:{guest_port}", "--desk", "127.0.0.1:{desk_port}"]
  scenarios.run(main, settings: ["DESK_KEY={desk_key}"] + addresses, () => scenario())
}

test "the broker won't start with a desk key that could be guessed" {
  scenarios.run(main, autostart: false, settings: ["DESK_KEY=short"], () => {
    expect run_command("--listen 127.0.0.1:8090 --desk 127.0.0.1:8091").exit_code == 2
  })
}

test "SIGTERM stops the broker at once" {
  while_running(() => {
    since = checkpoint()
    send_sigterm()
    expect since.exit_codes() == [0] and checkpoint().at - since.at < 1000
  })
}
