// Made-up lakes, which add the sky's reflection to a photograph.
import ./cameras { Camera, Speck }
import ./skies { Star, point_at }

// Still water, whose far shore crosses the picture at this share of its height. It shows each star
// fainter by `dimming` magnitudes.
pub data Lake { shore: F64, dimming: F64 }

// Returns the stars that are above the lake, and their nameless reflections, for a camera to take.
pub fn Lake.reflect(self, camera: Camera, stars: [Star]) -> List<Star> {
  pitch = ((@shore - 0.5) * F64(camera.height) * (camera.scale / 3600.0).to_radians()).atan()
  center = point_at(camera.ra, camera.dec)
  zenith = center.moved(90.0.to_radians() - pitch, camera.rotation.to_radians()).vector()
  var seen = List<Star>()
  for star in stars {
    height = star.vector().dot(zenith)
    if height <= 0.0 { continue }
    image = star.vector() - zenith * (2.0 * height)
    seen.push(star)
    seen.push(Star {
      name: "",
      ra: image.y.atan2(image.x).to_degrees(),
      dec: image.z.atan2(image.xy().length()).to_degrees(),
      magnitude: star.magnitude + @dimming,
    })
  }

  seen
}

// Flips the picture itself about the shore, with no perspective. It has up to `count` stars, from
// the band whose whole reflection is in the frame.
pub fn Lake.draw(self, camera: Camera, stars: [Star], count: Size) -> List<Speck> {
  (shore, height) = (@shore * F64(camera.height), F64(camera.height))
  var band = List<(F64, Speck)>()
  for star in stars {
    (x, y) = camera.pixel_of(star) else continue
    if 2.0 * shore - height <= y <= shore {
      band.push((star.magnitude, Speck { name: star.name, x, y }))
    }
  }

  band.sort_by(entry => entry.0)
  band.truncate(count)
  images = band.map(((magnitude, speck)) => {
    (magnitude + @dimming, Speck { name: "", x: speck.x, y: 2.0 * shore - speck.y })
  })

  (band + images).sorted_by(entry => entry.0).map(entry => entry.1)
}
