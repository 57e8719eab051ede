// Turns made-up skies and photographs into the server's own types, and searches without a server.
import vectors { vec2 }
import /src/catalog { Catalog }
import /src/matching { Match }
import /src/picture { Picture, Side }
import /src/regions { Region, region_count }
import /src/sky { Direction, Place }
import /src/solver { Target }
import ./cameras { Camera, Speck }
import ./errors { GivenPose }
import ./skies { Star }

fn place_of(star: Star) -> Place { Place { ra: star.ra, dec: star.dec } }

pub fn direction_of(star: Star) -> Direction { place_of(star).direction() }

pub fn aim_of(camera: Camera) -> Place { Place { ra: camera.ra, dec: camera.dec } }

pub fn catalog_of(stars: [Star]) -> Catalog {
  Catalog(stars.map(star => catalog.Star(star.name, place_of(star), star.magnitude)))
}

pub fn picture_of(camera: Camera, specks: [Speck]) -> Picture {
  pixels = specks.map(speck => vec2(speck.x, speck.y))
  Picture(Side(camera.width), Side(camera.height), pixels) catch _ {
    panic("a photograph's specks are all in its frame")
  }
}

pub fn every_region() -> List<Region> { List.filled_by(region_count, region => Region(region)) }

// Returns the match from the first of these regions that has one.
pub fn match_in(searched: [Region], known: Catalog, camera: Camera, specks: [Speck]) -> Match? {
  target = Target(picture_of(camera, specks))
  for region in searched {
    if target.search_region(known, region) is some(found) { return found }
  }

  none
}

pub fn match_anywhere(known: Catalog, camera: Camera, specks: [Speck]) -> Match? {
  match_in(every_region(), known, camera, specks)
}

// Searches just the regions around where the camera points.
pub fn match_near(known: Catalog, camera: Camera, specks: [Speck]) -> Match? {
  match_in(regions.likely_near(aim_of(camera)), known, camera, specks)
}

pub fn given_pose(found: Match) -> GivenPose {
  pose = found.chart.pose
  center = sky.place_of(pose.center())
  GivenPose {
    ra: center.ra,
    dec: center.dec,
    scale: pose.arcseconds_per_pixel(),
    rotation: pose.rotation(),
    is_mirrored: pose.is_mirrored(),
  }
}
