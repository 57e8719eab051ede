// Turns made-up skies and photographs into the server's own types.
import vectors { vec2 }
import /test/support/made_up { Camera, Speck, Star }
import ./catalog { Catalog }
import ./picture { Picture, Side }
import ./sky { Direction, Place }

pub fn direction_of(star: Star) -> Direction { Place { ra: star.ra, dec: star.dec }.direction() }

pub fn catalog_of(stars: [Star]) -> Catalog {
  Catalog(stars.map(star => catalog.Star {
    name: star.name,
    direction: direction_of(star),
    magnitude: star.magnitude,
  }))
}

pub fn picture_of(camera: Camera, specks: [Speck]) -> Picture {
  Picture(Side(camera.width), Side(camera.height), specks.map(speck => vec2(speck.x, speck.y)))
}
