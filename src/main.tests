// These tests run the real main on a simulated network and clock.
import server/scenarios { checkpoint, run_command, send_sigterm, wait, write_bytes }

const pleiades: [u8] = embed "../sample/pleiades.csv"

fn with_server(scenario: fn()) {
  scenarios.run(
    main,
    settings: ["--listen", "127.0.0.1:8090", "--catalog", "stars.csv"],
    files: [("stars.csv", pleiades)],
    scenario,
  )
}

// Sends text on the named connection, which stays open, and returns the lines that arrive.
fn send(connection: Str, text: Str) -> List<Text> {
  write_bytes(connection, text, 1s).bytes().utf8_lossy().lines().map(line => "{line}")
}

fn without_progress(lines: [Text]) -> List<Text> {
  lines.filter(line => not line.starts_with("tried "))
}

test "a search reports each region of the sky before it gives up" with scenarios {
  with_server(() => {
    lines = send("a", "solve dark 800 600\n")
    expect lines[..2] == ["searching dark", "tried dark 1/412 ra=60.0 dec=85.0"]
    expect lines[412..] == ["tried dark 412/412 ra=300.0 dec=-85.0", "unsolved dark"]
    expect Set.of(lines[1..413].map(line => "{line.cut('=').1 else ""}")).size == 412
  })
}

test "a bad picture is refused, and the next one is still answered" with scenarios {
  with_server(() => {
    lines = send("a", "solve bad 800 600 900,1\r\nsolve dark 800 600\n")
    expect without_progress(lines)
      == ["refused bad star 1 is outside the picture", "searching dark", "unsolved dark"]
  })
}

test "a line that isn't a command closes the connection" with scenarios {
  with_server(() => {
    reply = write_bytes("a", "hello there\nsolve dark 800 600\n", 1s)
    expect reply.bytes() == "bye that isn't a command\n"
    expect reply.is_closed()
  })
}

test "a line that's too long closes the connection" with scenarios {
  with_server(() => {
    expect send("a", "solve big 800 600{" 1,1".repeat(1 << 16)}\n") == ["bye that line is too long"]
  })
}

test "a silent client is sent away after a minute" with scenarios {
  with_server(() => {
    expect send("a", "solve dark 800 600\n").last() == "unsolved dark"
    wait(55s)
    expect send("a", "").is_empty()
    wait(10s)
    expect send("a", "") == ["bye you were silent for too long"]
  })
}

test "a shutdown doesn't wait for an idle client" with scenarios {
  with_server(() => {
    expect send("a", "solve dark 800 600\n").last() == "unsolved dark"
    since = checkpoint()
    send_sigterm()
    expect since.exit_codes() == [0]
    expect checkpoint().at - since.at < 1000
    expect send("a", "") == ["bye the server is shutting down"]
  })
}

test "the server doesn't start with a bad catalog" with scenarios {
  scenarios.run(main, autostart: false, files: [("bad.csv", "name,ra,dec,mag\na,1,99,1\n")], () => {
    bad = run_command("--listen 127.0.0.1:8090 --catalog bad.csv")
    expect bad.exit_code == 1 and bad.stderr.contains("line 2: ra must be")
    expect run_command("--listen 127.0.0.1:8090 --catalog missing.csv").exit_code == 1
  })
}
