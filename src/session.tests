import ./regions { region_count }

fn Session.send(edit self, line: Str) -> Text { @handle(protocol.parse_request(line)).line() }

fn Session.turn(edit self) -> Text { @finish_turn().map(notice => notice.line()).join("") }

test "searches take turns, and a new one joins at the back" {
  var session = Session()
  expect session.send("solve a 800 600") == "searching a\n"
  expect session.turn() == "tried a 1/412 ra=60.0 dec=85.0\n"
  expect session.send("solve b 800 600") == "searching b\n"
  expect session.turn() == "tried a 2/412 ra=180.0 dec=85.0\n"
  expect session.turn() == "tried b 1/412 ra=60.0 dec=85.0\n"
  expect session.turn() == "tried a 3/412 ra=300.0 dec=85.0\n"
}

test "a name is in use until its search has tried every region" {
  var session = Session()
  _ = session.send("solve a 800 600")
  for _ in 1..region_count { _ = session.turn() }
  expect session.send("solve a 800 600") == "refused a that name is in use\n"
  expect session.turn() == "tried a 412/412 ra=300.0 dec=-85.0\nunsolved a\n"
  expect not session.is_busy()
  expect session.send("solve a 800 600") == "searching a\n"
}

test "only so many searches can be under way" {
  var session = Session()
  for n in 0..256 {
    expect session.send("solve p{n} 800 600") == "searching p{n}\n"
  }

  expect session.send("solve extra 800 600") == "refused extra too many searches are under way\n"
}
