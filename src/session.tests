import ./catalog { Catalog }
import ./regions { region_count }
import ./scenarios/sample { pleiades, solve_m45 }

fn Session.send(edit self, line: Str) -> Text {
  :request(request) = protocol.parse_command(line) else panic("that's a question")
  @handle(request).text()
}

// Takes a turn that finds nothing.
fn Session.turn(edit self) -> Text {
  @take_turn((_, _) => none).map(notice => notice.text()).join("")
}

test "searches take turns, and a new one joins at the back" {
  var session = Session()
  expect session.send("solve a 800 600") == "searching a\n"
  expect session.turn() == "tried a 1/412 ra=60.0 dec=85.0\n"
  expect session.send("solve b 800 600") == "searching b\n"
  expect session.turn() == "tried a 2/412 ra=180.0 dec=85.0\n"
  expect session.turn() == "tried b 1/412 ra=60.0 dec=85.0\n"
  expect session.turn() == "tried a 3/412 ra=300.0 dec=85.0\n"
}

test "a name is in use until its search has tried every region" {
  var session = Session()
  _ = session.send("solve a 800 600")
  for _ in 1..region_count { _ = session.turn() }
  expect session.send("solve a 800 600") == "refused a that name is in use\n"
  expect session.turn() == "tried a 412/412 ra=300.0 dec=-85.0\nunsolved a\n"
  expect not session.is_busy()
  expect session.send("solve a 800 600") == "searching a\n"
}

test "only so many searches can be under way" {
  var session = Session()
  for n in 0..256 {
    expect session.send("solve p{n} 800 600") == "searching p{n}\n"
  }

  expect session.send("solve extra 800 600") == "refused extra too many searches are under way\n"
}

test "a late hint redirects its own search, and no other" {
  var session = Session()
  _ = session.send("solve a 800 600")
  _ = session.send("solve b 800 600")
  for _ in 0..20 { _ = session.turn() }
  expect session.send("hint b 84 -4") == "hinted b moved=8\n"
  expect session.turn() == "tried a 11/412 ra=300.0 dec=75.0\n"
  expect session.turn() == "tried b 11/412 ra=85.0 dec=-5.0\n"
}

test "a hint doesn't repeat a region, and needs a search that's under way" {
  var session = Session()
  expect session.send("hint a 0 90") == "ignored a no such search is under way\n"
  _ = session.send("solve a 800 600")
  for _ in 0..30 { _ = session.turn() }
  expect session.send("hint a 0 90") == "hinted a moved=0\n"
}

type Step = solve(is_a: Bool) | hint(is_a: Bool, ra: u8, dec: u8) | turns(u8)

fn name_of(is_a: Bool) -> Name {
  if is_a { "a" } else { "b" }
}

// Nothing is ever found here, so each search has to look everywhere, and then end.
test "whatever the hints, each search looks in each region once and gets one answer" (
  steps: List<Step>,
) {
  var session = Session(), looked = Map<Text, Set<Int>>()
  for step in steps + [:turns(255), :turns(255), :turns(255), :turns(255)] {
    match step {
      :solve(is_a) => {
        is_accepted = session.send("solve {name_of(is_a)} 800 600").starts_with("searching")
        expect is_accepted != looked.has(name_of(is_a))
        if is_accepted { looked[name_of(is_a)] = Set() }
      }
      :hint(is_a, ra, dec) => _ = session.send("hint {name_of(is_a)} {ra} {Int(dec) % 181 - 90}")
      :turns(count) => {
        for _ in 0..count {
          if session.is_busy() { session.take_checked_turn(edit looked) }
        }
      }
    }
  }

  expect looked.is_empty() and not session.is_busy()
}

fn Session.take_checked_turn(edit self, edit looked: Map<Text, Set<Int>>) {
  var asked = -1
  notices = @take_turn((_, region) => {
    asked = region
    none
  })

  :tried(name, count, region) = notices[0] else panic("a turn begins with its progress")
  edit seen = looked.get(name) else panic("nobody asked for that search")
  expect region == asked and seen.add(region) and seen.size == count
  expect notices[1..].map(notice => notice.text()).join("")
    == if count == 412 { "unsolved {name}\n" } else { "" }
  if count == 412 { looked.swap_remove(name) }
}

fn sample_match(known: Catalog) -> Match {
  :request(:solve(_, picture)) =
    protocol.parse_command(solve_m45.trim()) else panic("it's a picture")
  Target(picture).search_region(known, regions.region_at(Place { ra: 57.0, dec: 24.0 }))
    else panic("the sample is solved")
}

fn Session.solve(edit self, name: Str, found: Match) {
  expect @send("solve {name} 1200 900") == "searching {name}\n"
  _ = @take_turn((_, _) => found)
}

fn Session.kept_names(self) -> List<Text> { @kept.map(picture => "{picture.name}") }

test "the 256 pictures that were solved last are kept, and take no room from searches" {
  found = sample_match(catalog.parse(pleiades.utf8_lossy()))
  var session = Session()
  for n in 0..258 { session.solve("p{n}", found) }
  session.solve("p100", found)
  expect session.kept_names()
    == List.filled_by(256, n => "p{n + 2}").filter(name => name != "p100") + ["p100"]
  for n in 0..256 {
    expect session.send("solve q{n} 800 600") == "searching q{n}\n"
  }

  expect session.kept.size == 256
}

test "a kept picture goes when its name is accepted again, and not when that's refused" {
  found = sample_match(catalog.parse(pleiades.utf8_lossy()))
  var session = Session()
  for name in ["a", "b"] { session.solve(name, found) }
  for n in 0..255 { _ = session.send("solve q{n} 800 600") }
  expect session.send("solve a 800 600") == "searching a\n"
  expect session.send("solve b 800 600") == "refused b too many searches are under way\n"
  expect session.kept_names() == ["b"]
}
