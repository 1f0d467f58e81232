// These tests run the real main on a simulated network and clock.
import server/scenarios { checkpoint, send_sigterm, write_bytes }

fn with_server(scenario: fn()) {
  scenarios.run(main, settings: ["--listen", "127.0.0.1:8090"], scenario)
}

// Sends text on the named connection, which stays open, and returns what arrives promptly.
fn send(connection: Str, text: Str) -> Text {
  write_bytes(connection, text, 200ms).bytes().utf8_lossy()
}

fn receive(connection: Str) -> Text { send(connection, "") }

test "a visitor is welcomed, survives a typo, reads the menu and quits" with scenarios {
  with_server(() => {
    expect receive("ann").starts_with("Welcome to Philosophers at Dinner.")
    expect send("ann", "mneu\n").starts_with("Sorry, that isn't a command.")
    expect send("ann", "menu\r\n").contains("  sorbet needs 2 spoons, and earns 5\n")

    reply = write_bytes("ann", "quit\nmenu\n", 1s)
    expect reply.bytes() == "Goodbye.\n"
    expect reply.is_closed()
  })
}

test "an endless line closes the connection" with scenarios {
  with_server(() => {
    _ = receive("ann")
    reply = write_bytes("ann", "a".repeat(300), 1s)
    expect reply.bytes() == "That line is too long. Goodbye.\n"
    expect reply.is_closed()
  })
}

test "a web page can't send commands" with scenarios {
  with_server(() => {
    _ = receive("browser")
    reply = write_bytes("browser", "POST / HTTP/1.1\r\nHost: a\r\n\r\nmenu\n", 1s)
    expect reply.bytes() == ""
    expect reply.is_closed()
  })
}

test "a shutdown says goodbye, and doesn't wait for an idle player" with scenarios {
  with_server(() => {
    _ = send("ann", "menu\n")
    since = checkpoint()
    send_sigterm()
    expect receive("ann") == "The server is closing. Goodbye.\n"
    expect since.exit_codes() == [0]
    expect checkpoint().at - since.at < 1000
  })
}
