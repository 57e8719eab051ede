// Turns made-up skies and photographs into the server's own types.
import vectors { vec2 }
import /test/support/made_up { Camera, Speck, Star }
import ./catalog { Catalog }
import ./matching { Match }
import ./picture { Picture, Side }
import ./regions
import ./sky { Direction, Place }
import ./solver { Target }

fn place_of(star: Star) -> Place { Place { ra: star.ra, dec: star.dec } }

pub fn direction_of(star: Star) -> Direction { place_of(star).direction() }

pub fn catalog_of(stars: [Star]) -> Catalog {
  Catalog(stars.map(star => catalog.Star(star.name, place_of(star), star.magnitude)))
}

pub fn picture_of(camera: Camera, specks: [Speck]) -> Picture {
  Picture(Side(camera.width), Side(camera.height), specks.map(speck => vec2(speck.x, speck.y)))
}

// Searches just the regions around where the camera points.
pub fn match_near(camera: Camera, known: Catalog, picture: Picture) -> Match? {
  target = Target(picture)
  for region in regions.likely_near(Place { ra: camera.ra, dec: camera.dec }) {
    if target.search_region(known, region) is some(found) { return found }
  }

  none
}
