// Clients that are slow, silent or not speaking the protocol.
import server/listener
import server/scenarios { wait, write_bytes }
import /src/catalog
import /src/talk
import ./client { ask, receive, send, send_without_reading, without_progress }
import ./sample {
  m45_center, m45_solved, many_dark_pictures, pleiades, solve_m45, with_m45_solved, with_server,
}

test "a search goes on while half of a line has arrived" with scenarios {
  with_server(() => {
    expect send("a", concat([solve_m45, "hint m4"])).last() == m45_solved
    expect send("a", "5 57 24\n") == ["ignored m45 no such search is under way"]
  })
}

test "a line that isn't a command closes the connection" with scenarios {
  with_server(() => {
    reply = write_bytes("a", "hello there\nsolve dark 800 600\n", 1s)
    expect reply.bytes() == "bye that isn't a command\n"
    expect reply.is_closed()
  })
}

test "a line that's too long closes the connection" with scenarios {
  with_server(() => {
    expect send("a", "solve big 800 600{" 1,1".repeat(1 << 16)}\n") == ["bye that line is too long"]
  })
}

test "a silent client is sent away after a minute" with scenarios {
  with_server(() => {
    expect send("a", "solve dark 800 600\n").last() == "unsolved dark"
    wait(55s)
    expect receive("a").is_empty()
    wait(10s)
    expect receive("a") == ["bye you were silent for too long"]
  })
}

test "a kept picture doesn't keep a silent client connected" with scenarios {
  with_m45_solved(() => {
    wait(55s)
    expect ask("a", "sky m45 600,450") == m45_center
    wait(65s)
    expect receive("a") == ["bye you were silent for too long"]
  })
}

test "a slow reader holds up nobody else, and loses no answers" with scenarios {
  with_server(() => {
    send_without_reading("a", many_dark_pictures())
    expect send("b", solve_m45).last() == m45_solved
    expect without_progress(receive("a"))[50..] == List.filled_by(50, n => "unsolved dark-{n}")
  })
}

// This is the server with more patience for a slow reader, so that its searches can last minutes.
fn patient_main() -> u8 {
  known = catalog.parse(pleiades.utf8_lossy()) catch _ { panic("the sample is a catalog") }
  _ = listener.serve(
    "127.0.0.1",
    8090,
    listener.Options { ..talk.options, write_timeout: 1h },
    _ => {},
    connection => talk.handle_connection(edit connection, known),
    talk.send_goodbye,
  )
  0
}

test "a client isn't idle while it waits for answers, however long they take" with scenarios {
  scenarios.run(patient_main, settings: ["--listen", "127.0.0.1:8090"], () => {
    send_without_reading("a", many_dark_pictures())
    wait(3m)
    expect receive("a").last() == "unsolved dark-49"
    expect send("a", "hint dark-0 1 1\n") == ["ignored dark-0 no such search is under way"]
  })
}
