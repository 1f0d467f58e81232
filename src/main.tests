// The program as a whole. The tests of what players meet are in src/behavior.
import server/scenarios { checkpoint, send_sigterm }
import ./helpers { receive, send, with_server }

test "a shutdown says goodbye, and doesn't wait for an idle player" with scenarios {
  with_server(() => {
    _ = send("ann", "menu\n")
    since = checkpoint()
    send_sigterm()
    expect receive("ann") == "The server is closing. Goodbye.\n"
    expect since.exit_codes() == [0]
    expect checkpoint().at - since.at < 1000
  })
}
