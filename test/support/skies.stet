// Made-up skies. Like the cameras that photograph them, they share no code with the server.
import random { Rng }
import vectors { Vec3, vec3 }

pub data Star { name: Text, ra: F64, dec: F64, magnitude: F64 }

// Stands for a place where there needn't be a star.
pub fn point_at(ra: F64, dec: F64) -> Star { Star { name: "", ra, dec, magnitude: 0.0 } }

pub fn Star.vector(self) -> Vec3<F64> {
  (ra, dec) = (@ra.to_radians(), @dec.to_radians())
  vec3(dec.cos() * ra.cos(), dec.cos() * ra.sin(), dec.sin())
}

pub fn Star.degrees_from(self, ra: F64, dec: F64) -> F64 {
  (here, there) = (@vector(), point_at(ra, dec).vector())
  here.cross(there).length().atan2(here.dot(there)).to_degrees()
}

// Both angles are in radians.
pub fn Star.moved(self, away: F64, bearing: F64) -> Star {
  from = @dec.to_radians()
  up = from.sin() * away.cos() + from.cos() * away.sin() * bearing.cos()
  out = from.cos() * away.cos() - from.sin() * away.sin() * bearing.cos()
  east = away.sin() * bearing.sin()
  Star {
    ..self,
    ra: (@ra + east.atan2(out).to_degrees()).floor_mod(360.0),
    dec: up.atan2(out.hypot(east)).to_degrees(),
  }
}

// Scatters stars evenly within `radius` degrees of a place. As in the real sky, each magnitude has
// about three times as many as the one before. They come brightest first.
pub fn scatter(edit rng: Rng, count: Size, ra: F64, dec: F64, radius: F64) -> List<Star> {
  List.filled_by(count, i => {
    away = (1.0 - rng.float() * (1.0 - radius.to_radians().cos())).acos()
    star = Star { name: "S {i + 1}", ra, dec, magnitude: 2.0 * F64(i + 1).log10() }
    star.moved(away, (360.0 * rng.float()).to_radians())
  })
}

pub fn whole_sky(edit rng: Rng, count: Size) -> List<Star> {
  scatter(edit rng, count, 0.0, 0.0, 180.0)
}

// Its stars thin out from the middle, with a standard deviation of `spread` degrees. At any
// brightness, it has one for every `rarity` that `scatter` gives.
pub data Cluster { count: Size, spread: F64, rarity: F64 }

pub fn Cluster.around(self, edit rng: Rng, middle: Star) -> List<Star> {
  List.filled_by(@count, i => {
    away = @spread.to_radians() * rng.normal().hypot(rng.normal())
    Star {
      ..middle.moved(away, (360.0 * rng.float()).to_radians()),
      name: "{middle.name} C {i + 1}",
      magnitude: 2.0 * ((F64(i + 1) - rng.float()) * @rarity).log10(),
    }
  })
}

// Returns 400 clusters of 150 stars, to add to a whole sky.
pub fn scatter_clusters(edit rng: Rng) -> List<Star> {
  scatter(edit rng, 400, 0.0, 0.0, 180.0).flat_map(middle => {
    Cluster {
      count: 150,
      spread: 0.1 + 0.5 * rng.float(),
      rarity: 30.0 + 300.0 * rng.float(),
    }.around(edit rng, middle)
  })
}

pub fn catalog_text(stars: [Star]) -> Text {
  var text = "name,ra,dec,mag\n"
  for star in stars {
    text.add("{star.name},{star.ra},{star.dec},{star.magnitude}\n")
  }

  text
}
