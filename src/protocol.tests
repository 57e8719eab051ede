// Returns what a client is told about a line that can't be run.
fn complaint(line: [u8]) -> Text {
  _ = parse_command(line) catch e {
    return match e {
      :not_a_command => "not a command"
      :bad_values(notice) => notice.text().trim_end()
    }
  }

  "none"
}

test "a picture is read with its size and its stars" {
  :request(:solve(name, picture)) =
    parse_command("solve m45.jpg 800 600 10.5,20 700,1e2") else panic("not a picture")
  expect name == "m45.jpg" and picture.size == vec2(800.0, 600.0)
  expect picture.spots.map(spot => spot.pixel) == [vec2(10.5, 20.0), vec2(700.0, 100.0)]
}

test "a bad size is refused" {
  size = each("", "800", "0 600", "800 -1", "800.5 600", "800 1000001")
  expect complaint("solve a {size}")
    == "refused a the width and height must be whole numbers from 1 to 1000000"
}

test "a bad star is refused by its number" {
  star = each("5", "5,", ",5", "5,5,5", "NaN,5", "5,inf", "1e999,5")
  expect complaint("solve a 800 600 1,1 {star}") == "refused a star 2 isn't written as X,Y"
  expect complaint("solve a 800 600 1,1 801,1") == "refused a star 2 is outside the picture"
}

test "a hint has to be a place on the sky" {
  expect parse_command("hint a 83.8 -5.4") is :request(:hint(_, place))
    and place == Place { ra: 83.8, dec: -5.4 }
  expect complaint("hint a {each("", "10", "10 20 30", "361 0", "0 -91", "NaN 0", "5h 20")}")
    == "ignored a a hint is an RA from 0 to 360 and a DEC from -90 to 90"
}

test "a line with no known verb or no usable name isn't a command" {
  line =
    each("", "solve", "guess a 800 600", "solve a\u{1b}b 800 600", "solve {"a".repeat(256)} 1 1")
  expect complaint(line) == "not a command"
  expect complaint([0xff, ' ', 'a']) == "not a command"
}

test "no values can make the parser panic or add a line" (values: List<u8>) {
  expect not complaint(concat([
    each("solve a ", "solve a 9 9 ", "hint a ", "sky a ", "pixel a ", "label a ", "which a "),
    values,
  ])).has('\n')
}

test "a bearing is written from 0 to just under 360" {
  expect [0.0, 12.3456, 359.9994, 359.9996].map(degrees => bearing_text(degrees, 3))
    == ["0.000", "12.346", "359.999", "0.000"]
}
