// Which picture a question is answered from.
import tasks
import server/scenarios
import ./client { ask, send }
import ./sample {
  m45_center, m45_solved, solve_mirrored, solve_with_hint, with_m45_solved, with_server,
}

// Alcyone's label tells the sample picture from its mirror image.
fn alcyone(name: Str, is_mirrored: Bool) -> List<Text> {
  x = if is_mirrored { "661.9" } else { "538.1" }
  ["label {name} x={x} y=424.6 sure=yes spot=1 Alcyone", "labeled {name} stars=1"]
}

test "a refused picture leaves the kept one, and an accepted one ends it at once" with scenarios {
  with_m45_solved(() => {
    expect ask("a", "solve m45 0 5").starts_with("refused m45 ")
    expect ask("a", "sky m45 600,450") == m45_center

    lines = send("a", "solve m45 1200 900 10,10 500,500\nsky m45 600,450\n")
    expect lines[..2] == ["searching m45", "ignored m45 no such picture is kept"]
    expect lines.last() == "unsolved m45"
    expect ask("a", "sky m45 600,450") == "ignored m45 no such picture is kept"
  })
}

test "the oldest of 257 pictures goes, though it was asked about last" with scenarios {
  set_time_limit(120s)
  with_server(() => {
    for n in 0..=256 {
      if n == 256 {
        expect ask("a", "sky p0 600,450") == m45_center.replace("m45", "p0")
      }

      expect send("a", solve_with_hint("p{n}")).last() == m45_solved.replace("m45", "p{n}")
    }

    expect ask("a", "sky p0 600,450") == "ignored p0 no such picture is kept"
    for name in ["p1", "p256"] {
      expect ask("a", "sky {name} 600,450") == m45_center.replace("m45", name)
    }

    lines = send("a", List.filled_by(256, n => solve_with_hint("q{n}")).join(""))
    expect lines.count(line => line.starts_with("searching ")) == 256
  })
}

test "clients that ask at the same time about the same name each hear of their own picture"
    with scenarios {
  with_server(() => {
    _ = send("client-0", solve_with_hint("m45"))
    _ = send("client-1", solve_mirrored("m45") + "hint m45 57 24\n")
    replies = simulate(only: [], () => tasks.map_index(3, i => send("client-{i}", "label m45 1\n")))
    expect replies[0] == alcyone("m45", false) and replies[1] == alcyone("m45", true)
    expect replies[2] == ["ignored m45 no such picture is kept"]
  })
}

type Shot = plain | mirrored | dark | refused
type Action = solve(is_a: Bool, shot: Shot) | label(is_a: Bool)
type Actions = List<Action> where it.size <= 12

test "a question is answered from the latest picture that was accepted under its name" (
  actions: Actions,
) with scenarios {
  set_time_limit(120s)
  with_server(() => {
    var latest = Map<Text, Shot>()
    for action in actions + [:label(true), :label(false)] {
      match action {
        :solve(is_a, shot) => {
          name = if is_a { "a" } else { "b" }
          _ = send("a", match shot {
            :plain => solve_with_hint(name)
            :mirrored => solve_mirrored(name) + "hint {name} 57 24\n"
            :dark => "solve {name} 9 9\n"
            :refused => "solve {name} 0 0\n"
          })

          if shot != :refused { latest[name] = shot }
        }
        :label(is_a) => {
          name = if is_a { "a" } else { "b" }
          expect send("a", "label {name} 1\n") == match latest.get(name) {
            some(:plain) => alcyone(name, false)
            some(:mirrored) => alcyone(name, true)
            else => ["ignored {name} no such picture is kept"]
          }
        }
      }
    }
  })
}
