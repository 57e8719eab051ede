// Draws the made-up sky and the pictures that the measurements are taken on.
//
// README.md's tables are those of one seed, so they change if the random numbers are drawn in
// another order, here or in a script.
import parallel
import random { Rng }
import /src/catalog { Catalog }
import /test/support/cameras { Camera, Speck, mixed_in }
import /test/support/fixtures { catalog_of }
import /test/support/flaws { Flaws }
import /test/support/skies { Star }
import /test/support/water { Lake }

// What a picture shows besides its stars.
pub type Scenery =
  | nothing
  | dots_all_over(count: Size)
  // The rest lie below the horizon of the picture's flaws.
  | faint_dots(count: Size)
  | bright_dots  // as many as the stars, and as bright
  | lake
  | drawn_lake

// `count` is how many stars are measured.
pub data Setup { camera: Camera, count: Size, flaws: Flaws, scenery: Scenery }

pub fn Setup.new(camera: Camera, count: Size, flaws: Flaws, scenery: Scenery = :nothing) -> Setup {
  Setup { camera, count, flaws, scenery }
}

fn Setup.photograph(self, edit rng: Rng, stars: [Star]) -> List<Speck> {
  Setup { camera, count, flaws, scenery } = self
  match scenery {
    :nothing => camera.photograph(edit rng, stars, count, flaws)
    :dots_all_over(dots) => {
      camera.photograph(edit rng, stars, count, flaws) + camera.false_dots(edit rng, dots)
    }
    :faint_dots(dots) => {
      specks = camera.photograph(edit rng, stars, count, flaws)
      specks + camera.false_dots(edit rng, dots, below: flaws.horizon)
    }
    :bright_dots => {
      specks = camera.photograph(edit rng, stars, count, flaws)
      dots = camera.false_dots(edit rng, count, below: flaws.horizon)
      mixed_in(edit rng, dots, specks)
    }
    :lake => {
      seen = Lake { shore: flaws.horizon, dimming: 0.4 + rng.float() }.reflect(camera, stars)
      camera.photograph(edit rng, seen, count, Flaws { ..flaws, horizon: 1.0 })
    }
    :drawn_lake => Lake { shore: flaws.horizon, dimming: 1.0 }.draw(camera, stars, count)
  }
}

pub type Bench { stars: List<Star>, known: Catalog, rng: Rng }

// The seed is the script's first argument.
pub fn Bench.new(star_count: Size) -> Bench {
  var rng = random.new(Env.args().first()?.to_u64() else panic("give a seed"))
  stars = skies.whole_sky(edit rng, star_count)
  Bench { known: catalog_of(stars), stars, rng }
}

pub fn Bench.add_clusters(edit self) {
  @stars += skies.scatter_clusters(edit @rng)
  @known = catalog_of(@stars)
}

// Draws `count` pictures, and returns what `judge` makes of each. It returns none for a picture
// that's unsolved, and those are left out.
pub fn Bench.measure<R: Copy + Owned>(
  edit self,
  count: Size,
  draw: pure fn(edit Rng) -> Setup,
  judge: pure fn(Catalog, Setup, [Speck]) -> R?,
) -> List<R> {
  seeds = List.filled_by(count, _ => @rng.next())
  results = parallel.map(seeds, seed => {
    var rng = random.new(seed)
    setup = draw(edit rng)
    judge(@known, setup, setup.photograph(edit rng, @stars))
  })

  results.filter_map(result => result)
}
