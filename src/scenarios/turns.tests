// The order in which a connection's hints, other lines and searches are dealt with.
import tasks
import server/scenarios
import ./client { send, send_without_reading }
import ./sample {
  m45_solved, many_dark_pictures, mirrored_solved, solve_m45, solve_mirrored, with_server,
}

test "a hopeless picture doesn't hold up the one after it" with scenarios {
  with_server(() => {
    lines = send("a", concat(["solve dark 800 600\n", solve_m45]))
    expect lines.filter(line => line.contains("solved ")) == [m45_solved, "unsolved dark"]
  })
}

test "a good hint finds the picture at once, and a wrong one only delays it" with scenarios {
  with_server(() => {
    tries = [
      "",
      "hint m45 57 24\n",
      "hint m45 240 -60\n",
      "hint m45 57 24\nhint m45 240 -60\n",
    ].map(hints => {
      lines = send("a", concat([solve_m45, hints]))
      expect lines.last() == m45_solved
      lines.count(line => line.starts_with("tried "))
    })

    expect tries == [108, 1, 108 + 6, 1 + 6]  // The wrong hint moves six regions.
  })
}

test "the latest hint's regions go first, and the earlier one's follow" with scenarios {
  with_server(() => {
    lines = send("a", "solve dark 800 600\nhint dark 359 -88\nhint dark 1 4\n")
    expect lines[..3] == ["searching dark", "hinted dark moved=7", "hinted dark moved=7"]
    expect lines[3] == "tried dark 1/412 ra=5.0 dec=5.0"
    expect lines[10] == "tried dark 8/412 ra=300.0 dec=-85.0"
    expect lines[3..415].all(line => line.starts_with("tried dark "))
    expect lines[415..] == ["unsolved dark"]
  })
}

test "a late hint redirects a search that's under way" with scenarios {
  with_server(() => {
    send_without_reading("a", concat([solve_m45, many_dark_pictures()]))
    lines = send("a", "hint m45 57 24\n").filter(line => line.contains(" m45 "))
    at = lines.find("hinted m45 moved=8") else panic("the hint wasn't taken")
    expect lines[..at].has("tried m45 10/412 ra=260.0 dec=75.0")
    expect lines[at + 1].ends_with("/412 ra=60.0 dec=25.0")
    expect lines[at + 2] == "star m45 1 Alcyone" and lines.last() == m45_solved
  })
}

// The hints keep each run short, so that many orders are tried.
test "clients that send hints at the same time steer only their own searches" with scenarios {
  with_server(() => {
    requests = [
      concat([solve_m45, "hint m45 57 24\n"]),
      concat([solve_mirrored("m45"), "hint m45 57 24\nhint m45 240 -60\n"]),
      concat(["hint m45 240 -60\n"]),
    ]
    replies = simulate(only: [], () => tasks.map_index(3, i => send("client-{i}", requests[i])))
    expect replies.map(lines => lines.count(line => line.starts_with("tried "))) == [1, 1 + 6, 0]
    expect replies[0].last() == m45_solved and replies[1].last() == mirrored_solved("m45")
    expect replies[2] == ["ignored m45 no such search is under way"]
  })
}

test "a full batch's hints are all taken before any of its searches goes on" with scenarios {
  with_server(() => {
    names = List.filled_by(256, n => "p{n}")
    pictures = names.map(name => solve_m45.utf8_lossy().replace("m45", name))
    lines = send("a", (pictures + names.map(name => "hint {name} 57 24\n")).join(""))
    expect lines[256..512] == names.map(name => "hinted {name} moved=8")
    expect lines.filter(line => line.starts_with("tried "))
      == names.map(name => "tried {name} 1/412 ra=60.0 dec=25.0")
    expect lines.filter(line => line.contains("solved "))
      == names.map(name => m45_solved.replace("m45", name))
  })
}

test "a hint acts at once after many lines that came with no search under way" with scenarios {
  with_server(() => {
    expect send("a", "hint old 1 1\n".repeat(1023)).size == 1023
    lines = send("a", concat([solve_m45, "hint m45 57 24\n"]))
    expect lines[..3] == ["searching m45", "hinted m45 moved=8", "tried m45 1/412 ra=60.0 dec=25.0"]
  })
}

test "a picture is answered while its client keeps sending" with scenarios {
  with_server(() => {
    lines = send("a", concat([solve_m45, "hint m45 57 24\n".repeat(3000)]))
    expect lines.has(m45_solved)
    expect lines.last() == "ignored m45 no such search is under way"
  })
}

type FewSearches = Int where 1 <= it <= 3

table Chatter | line: Str {
  hint        | "hint 0 1 1\n"
  stray_hint  | "hint x 1 1\n"
  bad_hint    | "hint 0\n"
  name_in_use | "solve 0 9 9\n"
  bad_picture | "solve x\n"
  question    | "sky 0 1,1\n"
  bad_count   | "label x 0\n"
  which       | "which 0 1\n"
}

test "in any unbroken stream of lines, each search has a turn after every 1024" (
  first: Chatter,
  others: List<Chatter>,
  searches: FewSearches,
) with scenarios {
  set_time_limit(120s)
  with_server(() => {
    mix = [first] + others
    pictures = List.filled_by(searches, n => "solve {n} 9 9\n").join("")
    chatter = List.filled_by(2500, i => "{mix[i % mix.size].line}").join("")
    lines = send("a", pictures + chatter)
    for n in 0..searches {
      var waited = 0
      for line in lines {
        if not line.starts_with("tried ") { waited += 1 }
        if line.starts_with("tried {n} ") { waited = 0 }
        expect waited <= 1024
      }

      expect lines.count(line => line == "unsolved {n}") == 1
    }
  })
}

type FewLines = Int where 0 <= it <= 1100

test "a hint acts at once if it's the 1024th line in a row, whatever was answered before" (
  earlier: Chatter,
  count: FewLines,
) with scenarios {
  set_time_limit(120s)
  with_server(() => {
    if count > 0 { _ = send("a", earlier.line.repeat(count)) }
    chatter = each(Chatter.all).line.repeat(1022)
    lines = send("a", concat([solve_m45.replace("m45", "0"), chatter, "hint 0 57 24\n"]))
    expect lines.filter(line => line.starts_with("tried ")) == ["tried 0 1/412 ra=60.0 dec=25.0"]
  })
}
