// The sky is cut into regions of about 10 by 10 degrees, which a search tries one at a time. They
// lie in bands of declination, and are numbered from the north pole.
import ./sky { Place }

const band_height = 10.0
const hint_reach = 15.0  // degrees
const band_sizes = [3, 9, 15, 21, 25, 29, 33, 35, 36, 36, 35, 33, 29, 25, 21, 15, 9, 3]
pub const region_count = 412

pub type Region = Int where 0 <= it < region_count

pub const centers: List<Place> = list_centers()

fn list_centers() -> List<Place> {
  var places = List<Place>()
  for band, size in band_sizes {
    dec = 90.0 - (F64(band) + 0.5) * band_height
    for column in 0..size {
      places.push(Place { ra: (F64(column) + 0.5) * 360.0 / F64(size), dec })
    }
  }

  places
}

pub fn region_at(place: Place) -> Region {
  // The south pole and 360 degrees are on the far edges of the last band and the last column.
  band = ((90.0 - place.dec) / band_height).to_int_clamped(0, band_sizes.size - 1)
  size = band_sizes[band]
  column = (place.ra / 360.0 * F64(size)).to_int_clamped(0, size - 1)
  band_sizes[..band].sum() + column
}

// Returns the regions that a hint makes likely: the one that holds the place, and then its
// neighbors, nearest first, since a hint is rough and a picture can straddle a border.
pub fn likely_near(place: Place) -> List<Region> {
  claim result.first() == region_at(place)

  home = region_at(place)
  distances = centers.map(center => sky.degrees_between(center.direction(), place.direction()))
  var likely = List<Region>()
  for region in 0..region_count {
    if region != home and distances[region] <= hint_reach { likely.push(region) }
  }

  likely.sort_by(region => distances[region])
  likely.insert(0, home)
  likely
}
