// Tells the sky's reflection in a lake from the sky itself.
//
// A reflection lines up with the catalog as well as a mirrored picture does. What gives it away is
// the spots that it leaves over: reflected in some horizon, they land on the same catalog stars,
// and they're the brighter.
import vectors { Vec2, vec2 }
import ./alignment { visible_stars }
import ./catalog { Catalog }
import ./chart { Chart }
import ./crowd { Crowd }
import ./disc_grid { Disc, DiscGrid }
import ./picture { Picture }
import ./pose { Pose }
import ./sky { Direction }

// The sky shows fainter stars than its reflection does.
const sites_per_spot = 3

// How many strangers are tried as stars. They're taken from all through the list, since the
// brightest may be lights on the shore.
const max_tries = 24

// Thousands of horizons are tried. It takes about six stars to reach these odds.
const min_odds = 1e7

// Brightness is measured roughly, so only this share of them have to be the brighter.
const min_share_brighter = 0.6

// A catalog star where the pose puts it, how easily something could land there by accident, and the
// number of its own spot.
type Site { direction: Direction, chance: F64, spot: Int? = none }

// A spot that's on no site.
type Stranger { number: Int, direction: Direction }

type View { pose: Pose, sites: List<Site>, grid: DiscGrid }

// This treats the picture as flat, so a warp can hide the sky's stars from it.
pub fn is_reflection_by_pose(catalog: Catalog, picture: Picture, pose: Pose) -> Bool {
  is_reflection(catalog, picture, pose, pixel => pose.direction_at(pixel))
}

pub fn is_reflection_by_chart(catalog: Catalog, chart: Chart) -> Bool {
  is_reflection(catalog, chart.picture, chart.pose, pixel => chart.sky_at(pixel).direction)
}

// `direction_at` says what's seen at a pixel.
fn is_reflection(
  catalog: Catalog,
  picture: Picture,
  pose: Pose,
  direction_at: fn(Vec2<F64>) -> Direction,
) -> Bool {
  var view = View(catalog, picture, pose), strangers = List<Stranger>()
  for spot in picture.spots {
    direction = direction_at(spot.pixel)
    match view.grid.find(view.pose.pixel_of(direction) else continue) {
      some(site) => view.sites[site].spot = view.sites[site].spot else spot.number
      none => strangers.push(Stranger { number: spot.number, direction })
    }
  }

  // If a stranger is some site's star, the horizon lies halfway between the two.
  for index in 0..strangers.size by strangers.size / max_tries + 1 {
    first = strangers[index]
    others = strangers.filter(other => other.number != first.number)
    for site in view.sites {
      zenith = (first.direction - site.direction).normalize() else continue
      if view.has_brighter_sky(zenith, others, picture) { return true }
    }
  }

  false
}

fn View.new(catalog: Catalog, picture: Picture, pose: Pose) -> View {
  ranks = visible_stars(catalog, picture, pose, sites_per_spot * picture.spots.size)
  pixels = ranks.filter_map(rank => pose.pixel_of(catalog.stars[rank].direction))
  crowd = Crowd(pixels, picture)
  discs = pixels.map(center => Disc { center, radius: picture.tolerance })
  View {
    pose,
    sites: pixels.map(pixel => Site {
      direction: pose.direction_at(pixel),
      chance: crowd.chance_at(pixel),
    }),
    grid: DiscGrid(discs, vec2(0.0, 0.0), picture.size),
  }
}

// Whether the strangers above this horizon are the sites' stars, and outshine the sites' own spots.
fn View.has_brighter_sky(self, zenith: Direction, strangers: [Stranger], picture: Picture) -> Bool {
  // Many strangers may be false dots, so the odds are averaged over a few being stars, and most.
  var if_few = 1.0, if_most = 1.0, landed = 0, brighter = 0
  for stranger in strangers {
    height = stranger.direction.dot(zenith)
    if height <= 0.0 { continue }
    image = @pose.pixel_of(stranger.direction - zenith * (2.0 * height)) else continue
    if not picture.contains(image) { continue }

    var surprise = 0.0
    if @grid.find(image) is some(index) {
      site = @sites[index]
      surprise = 1.0 / site.chance
      landed += 1
      if not (site.spot is some(own) and own < stranger.number) { brighter += 1 }
    }

    if_few *= 0.8 + 0.2 * surprise
    if_most *= 0.2 + 0.8 * surprise
  }

  (if_few + if_most) / 2.0 >= min_odds and F64(brighter) > min_share_brighter * F64(landed)
}
