// Checks the built broker on real sockets. PROGRAM is its path, and PORT is a free port.
import exec
import json
import net
import settings
import tasks

const desk_key = "the-front-desk-key"

fn ask(socket: net.Socket, request: Str) -> json.Doc {
  if Udp.write(socket, request) is not :sent { panic("couldn't send {request}") }
  var bytes = List<u8>()
  if tasks.limit_waits(10s, () => Udp.receive(socket, edit bytes, 65_536)) is not :ok(_, _) {
    panic("no reply to {request}")
  }

  json.parse(bytes)
}

fn main() {
  program = Env.get("PROGRAM") else panic("PROGRAM isn't set")
  port = settings.port("PORT") else panic("PORT isn't set")
  command =
    exec.any_program(program, ["--listen", "127.0.0.1:{port + 1}", "--desk", "127.0.0.1:{port}"])
  :started(server) = exec.start(command, exec.Start {
    output: :pipe,
    error: :inherit,
    settings: [exec.EnvVar { name: "DESK_KEY", value: desk_key }],
  }) else panic("the broker didn't start")

  if Exec.stream(server, :output)?.next() is none { panic("the broker didn't start") }

  :ok(desk) = Udp.connect("127.0.0.1", port) else panic("no socket")
  arrival = json.object()
    .put("type", "arrive")
    .put("key", desk_key)
    .put("number", 1)
    .put("stay", "ann")
    .put("room", "101")
  if ask(desk, arrival.finish()).at("type").text() != "ok" { panic("the arrival was refused") }

  if exec.stop(server, :term, 10s) is not :exited(0) { panic("the broker didn't stop cleanly") }
}
