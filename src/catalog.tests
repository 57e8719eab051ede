const header = "name,ra,dec,mag\n"

test "stars are sorted brightest first, whatever the order of the rows and columns" {
  catalog =
    parse("mag,name,color,dec,ra\n0.1, Rigel ,blue,-8.2,78.6\n-1.5,Sirius,white,-16.7,101.3\n")
  expect catalog.stars.map(star => star.name) == ["Sirius", "Rigel"]
  expect sky.place_of(catalog.stars[1].direction).ra.is_near(78.6, 1e-9)
}

test "a bad star is reported with its line" {
  expect parse(header) fails BadCatalog.no_stars
  expect parse("{header}a,1,1,1\nb,{each("361,0", "-1,0", "0,91")},1\n") fails BadCatalog.bad_place(
    3
  )
  expect parse("{header}a,1,1,1\na,2,2,2\n") fails BadCatalog.repeated_name(3)
  expect parse("{header}{each(" ", "\"a\nb\"", "a\tb")},1,1,1\n") fails BadCatalog.bad_name(2)
}

test "a cell that isn't a finite number is refused" {
  expect parse("{header}a,1,1,{each("", "bright", "NaN", "inf")}\n") fails csv.RecordError { .. }
}

// Whole degrees put many stars right on a border, where rounding could tip them either way.
test "a star is searched for in the first region that a hint at its place gives" {
  var text: Text = header, places = Map<Text, Place>()
  for ra in 0..=360 by 10 {
    for dec in -90..=90 by 5 {
      text.add("{ra} {dec},{ra},{dec},{(ra + dec) % 7}\n")
      places["{ra} {dec}"] = Place { ra: F64(ra), dec: F64(dec) }
    }
  }

  catalog = parse(text)
  var strays = List<Text>()
  for region, anchors in catalog.anchors {
    for anchor in anchors {
      name = catalog.stars[anchor.rank].name
      place = places.swap_remove(name) else panic("{name} is in two regions")
      if regions.likely_near(place)[0] != region { strays.push(name) }
    }
  }

  expect strays == [] and places.is_empty()
}
