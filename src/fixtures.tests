// Turns made-up skies and photographs into the server's own types.
import random { Rng }
import vectors { vec2 }
import /test/support/cameras { Camera, Speck }
import /test/support/skies { Star }
import ./catalog { Catalog }
import ./chart { Chart }
import ./matching { Match }
import ./picture { Picture, Side }
import ./regions
import ./sky { Direction, Place }
import ./solver { Target }

fn place_of(star: Star) -> Place { Place { ra: star.ra, dec: star.dec } }

pub fn direction_of(star: Star) -> Direction { place_of(star).direction() }

pub fn catalog_of(stars: [Star]) -> Catalog {
  Catalog(stars.map(star => catalog.Star(star.name, place_of(star), star.magnitude)))
}

pub fn picture_of(camera: Camera, specks: [Speck]) -> Picture {
  Picture(Side(camera.width), Side(camera.height), specks.map(speck => vec2(speck.x, speck.y)))
}

// Searches just the regions around where the camera points.
pub fn match_near(camera: Camera, known: Catalog, picture: Picture) -> Match? {
  target = Target(picture)
  for region in regions.likely_near(Place { ra: camera.ra, dec: camera.dec }) {
    if target.search_region(known, region) is some(found) { return found }
  }

  none
}

// Returns the chart of a camera's picture, or none if it's unsolved.
pub fn chart_of(camera: Camera, known: Catalog, specks: [Speck]) -> Chart? {
  match_near(camera, known, picture_of(camera, specks))?.chart
}

// Scatters about this many stars over a camera's whole frame, and more around it.
pub fn stars_around(edit rng: Rng, camera: Camera, count: Size) -> List<Star> {
  corner = (camera.farthest_corner(camera.offset) * camera.scale / 3600.0).to_radians()
  skies.scatter(edit rng, 2 * count, camera.ra, camera.dec, (1.1 * corner).atan().to_degrees())
}
