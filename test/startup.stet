// The built server refuses to start with bad options, or on a port that's in use.
import exec
import net
import settings

fn main() {
  program = Env.get("PROGRAM") else panic("PROGRAM isn't set")
  port = settings.port("PORT") else panic("PORT isn't set")
  expect_refusal(exec.any_program(program, []), 2)
  expect_refusal(exec.any_program(program, ["--listen", "nonsense"]), 2)

  command = exec.any_program(program, ["--listen", "127.0.0.1:{port}"])
  :started(server) = exec.start(command, exec.Start { output: :pipe, error: :inherit })
    else panic("the server didn't start")
  if Exec.stream(server, :output)?.next() is none { panic("the server didn't start") }
  expect_refusal(command, 1)

  greeting = net.connect("127.0.0.1", port).next() else panic("the first copy hung up")
  if not greeting.starts_with("Welcome") { panic("the first copy didn't welcome a visitor") }
  _ = exec.stop(server, :term, 10s)
}

fn expect_refusal(command: exec.Command, exit_code: Int) {
  run = exec.run(command, timeout: 30s)
  if run.code() != exit_code { panic("the exit code was wrong") }
  if run.error.is_empty() { panic("nothing was written to standard error") }
  if not run.unchecked_output.is_empty() { panic("something was written to standard output") }
}
