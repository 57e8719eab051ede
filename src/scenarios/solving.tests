// A picture's answer.
import tasks
import server/scenarios
import ./client { send, without_progress }
import ./sample { m45_solved, mirrored_solved, solve_m45, solve_mirrored, with_server }

test "the Pleiades are recognized and named" with scenarios {
  with_server(() => {
    lines = without_progress(send("a", solve_m45))
    expect lines[..3] == ["searching m45", "star m45 1 Alcyone", "star m45 2 Atlas"]
    expect lines[4..6] == ["star m45 4 Maia", "star m45 6 Merope"]
    expect lines[13..] == ["star m45 14 22 Tauri", m45_solved]
  })
}

test "a search reports each region of the sky before it gives up" with scenarios {
  with_server(() => {
    lines = send("a", "solve dark 800 600\n")
    expect lines[..2] == ["searching dark", "tried dark 1/412 ra=60.0 dec=85.0"]
    expect lines[412..] == ["tried dark 412/412 ra=300.0 dec=-85.0", "unsolved dark"]
    expect Set.of(lines[1..413].map(line => "{line.cut('=').1 else ""}")).size == 412
  })
}

test "a bad picture is refused, and the next one is still answered" with scenarios {
  with_server(() => {
    lines = send("a", "solve bad 800 600 900,1\r\nsolve dark 800 600\n")
    expect without_progress(lines)
      == ["refused bad star 1 is outside the picture", "searching dark", "unsolved dark"]
  })
}

test "a reflection that's alone is taken for a mirrored picture" with scenarios {
  pixels = solve_m45.utf8_lossy().words().list()[4..].map(word => {
    (x, y) = word.cut(',')
    "{x},{900 - (y?.to_int() else panic("no y"))}"
  })

  with_server(() => {
    expect send("a", "solve m45 1200 900 {pixels.join(" ")}\n").last()
      == mirrored_solved("m45").replace("rotation=30.009", "rotation=210.009")
  })
}

test "two pictures of the same stars on one connection each get their own pose and numbers"
    with scenarios {
  with_server(() => {
    lines = send("a", concat([solve_m45, solve_mirrored("flip")]))
    expect lines.filter(line => line.ends_with(" Merope"))
      == ["star m45 6 Merope", "star flip 5 Merope"]
    expect lines.filter(line => line.contains("solved ")) == [m45_solved, mirrored_solved("flip")]
  })
}

test "pictures with the same name on different connections each get their own answer"
    with scenarios {
  with_server(() => {
    answers = simulate(only: [], () => tasks.map_index(3, i => {
      lines = send("client-{i}", if i == 1 { "solve m45 800 600\n".bytes } else { solve_m45 })
      lines.filter(line => line.contains("solved "))
    }))

    expect answers == [[m45_solved], ["unsolved m45"], [m45_solved]]
  })
}
