// The answer that a picture gets.
import tasks
import server/scenarios
import /src/main { with_catalog }
import ./client { ask, send, without_progress }
import ./sample {
  m45_center, m45_pixels, m45_solved, mirrored_solved, pleiades, solve_m45, solve_mirrored,
  with_server,
}

test "the Pleiades are recognized and named" with scenarios {
  with_server(() => {
    lines = without_progress(send("a", solve_m45))
    expect lines[..3] == ["searching m45", "star m45 1 Alcyone", "star m45 2 Atlas"]
    expect lines[4..6] == ["star m45 4 Maia", "star m45 6 Merope"]
    expect lines[13..] == ["star m45 14 22 Tauri", m45_solved]
  })
}

test "a search reports each region of the sky before it gives up" with scenarios {
  with_server(() => {
    lines = send("a", "solve dark 800 600\n")
    expect lines[..2] == ["searching dark", "tried dark 1/412 ra=60.0 dec=85.0"]
    expect lines[412..] == ["tried dark 412/412 ra=300.0 dec=-85.0", "unsolved dark"]
    expect Set.of(lines[1..413].map(line => "{line.cut('=').1 else ""}")).size == 412
  })
}

test "a bad picture is refused, and the next one is still answered" with scenarios {
  with_server(() => {
    lines = send("a", "solve bad 800 600 900,1\r\nsolve dark 800 600\n")
    expect without_progress(lines)
      == ["refused bad star 1 is outside the picture", "searching dark", "unsolved dark"]
  })
}

test "a picture that's turned a quarter gets a new rotation, and its own frame" with scenarios {
  pixels = m45_pixels((x, y) => (900 - y, x))
  with_server(() => {
    expect send("a", "solve m45 900 1200 {pixels.join(" ")}\n").last()
      == m45_solved.replace("rotation=30.009", "rotation=120.009")
    expect send("a", "label m45 1\n")
      == ["label m45 x=475.4 y=538.1 sure=yes spot=1 Alcyone", "labeled m45 stars=1"]
    expect ask("a", "sky m45 500,700") == "sky m45 ra=56.63729 dec=24.27556 sure=yes"
    expect ask("a", "sky m45 901,0") == "ignored m45 that pixel is outside the picture"
  })
}

test "a picture that's enlarged 800 times gets a new scale, and the same places" with scenarios {
  pixels = m45_pixels((x, y) => (800 * x, 800 * y))
  with_server(() => {
    expect send("a", "solve m45 960000 720000 {pixels.join(" ")}\n").last()
      == m45_solved.replace("scale=6.00055", "scale=0.00750")
    expect ask("a", "sky m45 560000,320000") == "sky m45 ra=56.63729 dec=24.27556 sure=yes"
    expect ask("a", "which m45 5") == "unknown m45 5 ra=56.42412 dec=25.00815 sure=no"
  })
}

test "a star's repeats don't count toward the 100 that a search uses" with scenarios {
  with_server(() => {
    lines = send("a", solve_m45.replace("538,425 ", "538,425 ".repeat(120)))
    expect lines.last() == m45_solved
    for pair in ["1 Alcyone", "121 Atlas", "133 22 Tauri"] { expect lines.has("star m45 {pair}") }
    expect ask("a", "which m45 121").ends_with(" Atlas")
    expect ask("a", "which m45 2").starts_with("unknown m45 2 ")
  })
}

test "a picture's name can have 255 bytes, and no more" with scenarios {
  with_server(() => {
    name = "{"é".repeat(127)}x"
    expect send("a", solve_m45.replace("m45", name)).last() == m45_solved.replace("m45", name)
    expect ask("a", "sky {name} 600,450") == m45_center.replace("m45", name)
    expect send("a", solve_m45.replace("m45", "é".repeat(128))) == ["bye that isn't a command"]
  })
}

test "a quoted name comes back whole from a catalog whose lines end with CR LF" with scenarios {
  with_catalog(pleiades.replace("Alcyone", `"Alcyone, η Tau"`).replace("\n", "\r\n"), () => {
    lines = send("a", solve_m45)
    expect lines.has("star m45 1 Alcyone, η Tau") and lines.last() == m45_solved
    expect ask("a", "which m45 1") == "which m45 1 ra=56.87077 dec=24.10442 sure=yes Alcyone, η Tau"
  })
}

test "a reflection that's alone is taken for a mirrored picture" with scenarios {
  pixels = m45_pixels((x, y) => (x, 900 - y))
  with_server(() => {
    expect send("a", "solve m45 1200 900 {pixels.join(" ")}\n").last()
      == mirrored_solved("m45").replace("rotation=30.009", "rotation=210.009")
  })
}

test "two pictures of the same stars on one connection each get their own pose and numbers"
    with scenarios {
  with_server(() => {
    lines = send("a", concat([solve_m45, solve_mirrored("flip")]))
    expect lines.filter(line => line.ends_with(" Merope"))
      == ["star m45 6 Merope", "star flip 5 Merope"]
    expect lines.filter(line => line.contains("solved ")) == [m45_solved, mirrored_solved("flip")]
  })
}

test "pictures with the same name on different connections each get their own answer"
    with scenarios {
  with_server(() => {
    answers = simulate(only: [], () => tasks.map_index(3, i => {
      lines = send("client-{i}", if i == 1 { "solve m45 800 600\n".bytes } else { solve_m45 })
      lines.filter(line => line.contains("solved "))
    }))

    expect answers == [[m45_solved], ["unsolved m45"], [m45_solved]]
  })
}
