// Turns made-up skies and photographs into the server's own types.
import vectors { vec2 }
import /test/support/made_up { Camera, Speck, Star }
import ./catalog { Catalog }
import ./picture { Picture, Side }
import ./sky { Direction, Place }

fn place_of(star: Star) -> Place { Place { ra: star.ra, dec: star.dec } }

pub fn direction_of(star: Star) -> Direction { place_of(star).direction() }

pub fn catalog_of(stars: [Star]) -> Catalog {
  Catalog(stars.map(star => catalog.Star(star.name, place_of(star), star.magnitude)))
}

pub fn picture_of(camera: Camera, specks: [Speck]) -> Picture {
  Picture(Side(camera.width), Side(camera.height), specks.map(speck => vec2(speck.x, speck.y)))
}
