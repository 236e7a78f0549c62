// These tests run the real main on a simulated network and clock.
import tasks
import server/scenarios { checkpoint, send_sigterm, wait, write_bytes }
import ./fixtures { value_of }

with scenarios

fn with_server(scenario: fn()) {
  scenarios.run(main, settings: ["--listen", "127.0.0.1:8090"], scenario)
}

// Sends a request on the named connection, which stays open, and returns the reply.
fn ask(connection: Str, request: Str) -> Text {
  write_bytes(connection, "{request}\n", 1s).bytes().utf8_lossy().trim_end()
}

test "the stretches are listed" {
  with_server(() => {
    expect ask("a", "STRETCHES").lines()[..3]
      == ["OK 22", "stretch=stores/stores-1 meters=8", "stretch=stores-1/storeroom meters=24"]
  })
}

test "a journey goes on in real time, and any client can follow it" {
  with_server(() => {
    expect ask("a", "SEND storeroom any lab stat") == "OK journey=1 carrier=1"
    wait(15s)
    expect ask("b", "JOURNEY 1").ends_with("state=moving at=stretch:stores-2/lab phase=pushing")
    wait(3s)
    expect ask("b", "JOURNEY 1").contains("state=delivered")
  })
}

test "--speed makes time pass faster" {
  scenarios.run(main, settings: ["--listen", "127.0.0.1:8090", "--speed", "10"], () => {
    expect ask("a", "SEND storeroom any lab stat") == "OK journey=1 carrier=1"
    wait(1s)
    expect ask("a", "JOURNEY 1").contains("state=moving")
    wait(1s)
    expect ask("a", "JOURNEY 1").contains("state=delivered")
  })
}

test "--layout replaces the built-in hospital" {
  scenarios.run(
    main,
    settings: ["--listen", "127.0.0.1:8090", "--layout", "clinic"],
    files: [("clinic", "zone z\ndiverter d on z 4m\nstation desk on d 9m bin 2 empties 3\n")],
    () => {
      expect ask("a", "STATIONS")
        == "OK 1\nstation=desk zone=z empties=3 wanted=3 holding=0 incoming=0 places=2"
    },
  )
}

test "when clients send at once, each carrier goes to one of them, and only one moves" {
  with_server(() => {
    replies =
      simulate(only: [], () => tasks.map_index(3, i => ask("client-{i}", "SEND icu any lab stat")))
    expect replies.sorted()
      == ["ERR no_empties", "OK journey=1 carrier=22", "OK journey=2 carrier=23"]
    expect ask("a", "JOURNEYS").count("state=moving") == 1
  })
}

test "when a CLOSE races with a SEND and a REDIRECT, it lists all that's left bound for there" {
  with_server(() => {
    expect ask("a", "SEND storeroom any surgery stat") == "OK journey=1 carrier=1"
    requests = ["CLOSE icu", "SEND maternity any icu stat", "REDIRECT 1 icu"]
    replies = simulate(only: [], () => tasks.map_index(3, i => ask("client-{i}", requests[i])))
    accepted = replies[1..].count(reply => reply.starts_with("OK"))
    expect accepted + replies.count(reply => reply == "ERR station_closed") == 2
    expect replies[0].count("journey=") == accepted
    expect ask("a", "JOURNEYS").count("to=icu") == accepted
  })
}

test "when clients race for a reserved bin, the stat load gets in" {
  with_server(() => {
    expect ask("a", "RESERVE oncology on") == "OK"
    expect ask("a", "SEND storeroom any icu urgent") == "OK journey=1 carrier=1"
    requests = [
      "REDIRECT 1 oncology",
      "SEND maternity any oncology routine",
      "SEND icu any oncology urgent",
      "SEND pharmacy any oncology stat",
    ]
    replies = simulate(only: [], () => tasks.map_index(4, i => ask("client-{i}", requests[i])))
    for _ in 0..3 {
      wait(50s)
      expect ask("a", "STATUS").starts_with("OK")  // A minute's silence would end the connection.
    }

    expect ask("a", "JOURNEY {value_of(replies[3], "journey")}").contains("state=delivered")
  })
}

test "a refused request leaves the connection open" {
  with_server(() => {
    expect ask("a", "ADD morgue\r\nADD icu\r") == "ERR unknown_station\nOK carrier=31"
  })
}

test "a line that isn't a command closes the connection, and the lines after it aren't run" {
  with_server(() => {
    reply = write_bytes("a", "HELLO\nSTRETCHES\n", 1s)
    expect reply.bytes() == "ERR unknown_command\n"
    expect reply.is_closed()
  })
}

test "a line may have 256 bytes, and no more" {
  with_server(() => {
    expect ask("a", "FULL".pad_end(256)) == "OK 0"
    expect ask("a", "FULL".pad_end(257)) == "ERR line_too_long"
  })
}

test "a line that's too long closes the connection" {
  with_server(() => {
    reply = write_bytes("a", "x".repeat(300), 1s)
    expect reply.bytes() == "ERR line_too_long\n"
    expect reply.is_closed()
  })
}

test "a minute's silence closes the connection, with nothing more sent" {
  with_server(() => {
    expect ask("a", "STATUS").starts_with("OK")
    early = write_bytes("a", "", 59.5s)
    expect early.bytes().is_empty() and not early.is_closed()
    late = write_bytes("a", "", 1s)
    expect late.bytes().is_empty() and late.is_closed()
  })
}

test "a shutdown doesn't wait for an idle client" {
  with_server(() => {
    expect ask("a", "STRETCHES").starts_with("OK")
    since = checkpoint()
    send_sigterm()
    expect since.exit_codes() == [0]
    elapsed_ms = checkpoint().at - since.at
    expect elapsed_ms < 1000
  })
}
