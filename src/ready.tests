// Saying `start`, as players meet it on the real main.
import server/scenarios
import ./main { receive, send, with_server }
import ./venue { enter }

test "a stranger who joins, starts and quits leaves a player waiting" with scenarios {
  with_server(() => {
    table_name = each("", "oak")
    _ = enter("ann", "join ann {table_name}")
    _ = enter("x", "join x {table_name}\nstart\nquit")
    expect not receive("ann").contains("Dinner is served.")
    expect send("ann", "look\n").contains("dinner hasn't begun")
  })
}
