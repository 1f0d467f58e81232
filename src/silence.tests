// Pauses in the middle of a line, on the real main.
import server/scenarios { wait }
import ./main { receive, seat_five, send, with_server }

test "a pause in typing costs a player her turn, but not her seat" with scenarios {
  with_server(() => {
    first = seat_five(["Ann", "Bob", "Cy", "Di", "Ed"])
    expect send(first, "lo") == ""
    wait(60s)
    expect receive(first).starts_with("{first} is lost in thought, so the house makes this move.")
    wait(5m)
    expect not receive(first).contains("Goodbye.")
    reply = send(first, "ok\n")
    expect reply.contains("On the table:") and reply.count("Your card:") == 2
  })
}
