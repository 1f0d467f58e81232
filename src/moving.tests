// Changing tables before dinner, as players meet it on the real main.
import server/scenarios
import ./main { receive, send, with_server }
import ./venue { enter, seated_at }

test "a player who mistypes a table's name can still reach her friends" with scenarios {
  with_server(() => {
    _ = enter("bob", "join bob oak")
    _ = enter("ann", "join ann okk")
    expect send("ann", "join ann oak\n") == seated_at("oak", "Bob and Ann", 3)
    expect receive("bob") == seated_at("oak", "Bob and Ann", 3)
  })
}
