// Four kinds of picture that can mislead the server, each with a catalog of its own.
//
// Only some seeds give a misleading picture, and tests name those seeds and their stars. So don't
// change how these are drawn or rounded, or a test could pass without meeting its pitfall.
import ./cameras { Camera, Speck }
import ./python_random { PythonRandom }
import ./skies { Star }

pub data Scene { camera: Camera, stars: List<Star>, specks: List<Speck> }

const focal_length = 7500.0  // pixels

const true_lens = Camera {
  ra: 180.0,
  dec: 0.0,
  scale: (1.0 / focal_length).to_degrees() * 3600.0,
  width: 4000,
  height: 3000,
}

const barrel_lens = Camera { ..true_lens, distortion: -0.04 }

// The star that a true lens shows this far right and down from the center.
fn star_at(number: Int, x: F64, y: F64, magnitude: F64) -> Star {
  ra = 180.0 - (x / focal_length).atan().to_degrees()
  dec = (-y / x.hypot(focal_length)).atan().to_degrees()
  Star { name: "S{number}", ra: ra.round_to(5), dec: dec.round_to(5), magnitude }
}

fn Scene.add_through_barrel(edit self, number: Int, x: F64, y: F64) {
  @stars.push(star_at(number, x, y, F64(number) / 50.0))
  lens = 1.0 - 0.04 * (x * x + y * y) / (2500.0 * 2500.0)
  (right, down) = ((2000.0 + x * lens).round_to(1), (1500.0 + y * lens).round_to(1))
  @specks.push(Speck { name: "S{number}", x: right, y: down })
}

// 300 scattered stars, through a barrel lens. Near a corner, the flat pose can put a star on its
// neighbor's spot, which mustn't then get its name.
pub fn barrel(seed: u32) -> Scene {
  var rng = PythonRandom(seed), scene = Scene { camera: barrel_lens, stars: [], specks: [] }
  for number in 1..=300 {
    scene.add_through_barrel(number, rng.uniform(-1900.0, 1900.0), rng.uniform(-1400.0, 1400.0))
  }

  scene
}

// Every third of 300 stars is in a cluster near a corner, through a barrel lens. The cluster's
// stars land on each other's spots under a wrong warp too, which mustn't make that warp look sure.
pub fn cluster(seed: u32) -> Scene {
  var rng = PythonRandom(seed), scene = Scene { camera: barrel_lens, stars: [], specks: [] }
  for number in 1..=300 {
    var x = rng.uniform(-1900.0, 1900.0), y = rng.uniform(-1400.0, 1400.0)
    if number % 3 == 0 {
      x = rng.gauss(1750.0, 50.0)
      y = rng.gauss(1250.0, 50.0)
    }

    scene.add_through_barrel(number, x, y)
  }

  scene
}

// About 100 stars fill the top third, and 300 fainter lights lie below. Some of the hidden stars
// land on lights by accident, which mustn't bend the warp or make a position there sure.
pub fn lights(seed: u32) -> Scene {
  var rng = PythonRandom(seed), scene = Scene { camera: true_lens, stars: [], specks: [] }
  for number in 1..=3000 {
    (x, y) = (rng.uniform(-2000.0, 2000.0), rng.uniform(-1500.0, 1500.0))
    scene.stars.push(star_at(number, x, y, F64(number) / 500.0))
    if number <= 300 and y < -500.0 {
      scene.specks.push(Speck {
        name: "S{number}",
        x: (2000.0 + x).round(),
        y: (1500.0 + y).round(),
      })
    }
  }

  for _ in 0..300 {
    scene.specks.push(Speck {
      name: "",
      x: F64(rng.randrange(0, 4000)),
      y: F64(rng.randrange(1000, 3000)),
    })
  }

  scene
}

// The horizon is the equator, and still water shows each star a magnitude fainter. The reflection
// lines up with the catalog too, and its pose mustn't be given.
pub fn lake(seed: u32) -> Scene {
  camera = Camera { ..true_lens, dec: 2.0 }
  var rng = PythonRandom(seed), stars = List<Star>(), seen = List<(F64, Speck)>()
  for number in 1..=300 {
    (ra, dec) = (180.0 + rng.uniform(-16.0, 16.0), rng.uniform(0.0, 14.0))
    star = Star { name: "S{number}", ra, dec, magnitude: 2.0 * F64(number).log10() }
    stars.push(Star {
      ..star,
      ra: ra.round_to(5),
      dec: dec.round_to(5),
      magnitude: star.magnitude.round_to(3),
    })

    for shown in [star, Star { name: "", ra, dec: -dec, magnitude: star.magnitude + 1.0 }] {
      (x, y) = camera.pixel_of(shown) else continue
      seen.push((shown.magnitude, Speck { name: shown.name, x: x.round_to(1), y: y.round_to(1) }))
    }
  }

  Scene { camera, stars, specks: seen.sorted_by(entry => entry.0).map(entry => entry.1) }
}
