// Runs the built server, for what a simulation can't show: real sockets, many scales and the
// largest loads. It's given the program's path in PROGRAM and a free port in PORT.
import exec
import net
import settings
import unix

fn main() {
  program = Env.get("PROGRAM") else panic("PROGRAM isn't set")
  port = settings.port("PORT") else panic("PORT isn't set")
  command = exec.any_program(program, ["--listen", "127.0.0.1:{port}"])
  :started(server) = exec.start(command, exec.Start { output: :pipe, error: :inherit })
    else panic("the server didn't start")
  if Exec.stream(server, :output)?.next() is none { panic("the server didn't start") }

  serve_many_scales(port)

  // On Windows, :term is a kill.
  stopped = exec.stop(server, :term, 10s)
  if stopped is not :exited(0) and Process.system() is not :windows {
    panic("the server didn't stop cleanly")
  }
}

fn serve_many_scales(port: net.Port) {
  var terminals = List<net.Conn>()
  for _ in 0..100 { terminals.push(net.connect("127.0.0.1", port)) }
  for _ in 0..30 {
    for i, terminal in terminals { terminal.add("{60_000 + i}\n".bytes) }
  }

  for i, terminal in terminals { expect_reply(terminal, "ADDED gross={60_000 + i}\n") }
}

fn expect_reply(terminal: net.Conn, expected: Str) {
  var reply = List<u8>()
  while reply.size < expected.size { reply.extend(terminal.next() else break) }
  if reply != expected.bytes {
    Console.print(reply.utf8_lossy())
    panic("wrong reply")
  }
}
