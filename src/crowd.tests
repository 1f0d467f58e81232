// A player who waits while a crowd comes and goes, on the real main.
import server/scenarios { close, write_bytes }
import ./main { receive, send, with_server }
import ./ready { seated }

test "other people's coming and going doesn't cost a slow reader her seat" with scenarios {
  with_server(() => {
    _ = send("ann", "join ann\n")
    for _ in 0..900 {
      _ = write_bytes("bob", "join bob\n", 10ms)
      close("bob")
    }

    _ = send("cy", "join cy\n")
    expect receive("ann").lines().last() == seated("Ann and Cy", 3).trim_end()
  })
}
