// The stars that pictures are compared with. It's read once, and never changes.
import csv
import parallel
import vectors { Vec2 }
import ./flat { Plane }
import ./regions { region_count }
import ./sky { Direction, Place }
import ./star_tree { Rank, StarTree }

const neighbors_per_star = 8

// A place doesn't come back exactly from its direction, so a star keeps both.
pub type Star {
  pub readonly name: Text,
  pub readonly place: Place,
  pub readonly direction: Direction,
  pub readonly magnitude: F64,
}
  claim identical(@direction, @place.direction())

pub fn Star.new(take name: Text, place: Place, magnitude: F64) -> Star {
  Star { name, place, direction: place.direction(), magnitude }
}

// A star, and the nearest that are brighter than it, nearest first. They're points in the plane
// that touches the sky at the star, and may be in other regions.
pub data Anchor { rank: Rank, neighbors: List<Vec2<F32>> }

pub type Catalog {
  pub readonly stars: List<Star>,  // brightest first
  pub readonly tree: StarTree,
  pub readonly anchors: List<List<Anchor>>,  // for each region, brightest first
} where anchors.size == region_count
  // Each star is an anchor in the region that holds its place, which a hint there puts first.
  claim every rank, star in @stars {
    any anchor in @anchors[regions.region_at(star.place)] { anchor.rank == rank }
  }

pub fn Catalog.new(take stars: List<Star>) -> Catalog {
  claim is_permutation(result.stars, old stars)

  stars.sort_by(star => star.magnitude)
  tree = StarTree(stars.map(star => star.direction))
  members = ranks_by_region(stars)
  anchors = parallel.map(members, ranks => ranks.map(rank => anchor_of(stars, tree, rank)))
  Catalog { stars, tree, anchors }
}

fn ranks_by_region(stars: [Star]) -> List<List<Rank>> {
  claim result.size == region_count
  claim every rank, star in stars { result[regions.region_at(star.place)].has(rank) }

  var members = List.filled(region_count, List<Rank>())
  for rank, star in stars { members[regions.region_at(star.place)].push(rank) }

  members
}

fn anchor_of(stars: [Star], tree: StarTree, rank: Rank) -> Anchor {
  claim result.rank == rank

  plane = Plane(stars[rank].direction)
  nearest = tree.nearest_brighter(plane.center, rank, neighbors_per_star)
  Anchor {
    rank,
    neighbors: nearest.filter_map(other => plane.flatten(stars[other].direction)?.to_f32()),
  }
}

type Magnitude = F64 where it.is_finite(), "must be a finite number"

data Row { name: Text, ra: F64, dec: F64, mag: Magnitude }
Row is csv.Csv

pub type BadCatalog =
  | no_stars
  | bad_name(line: Int)
  | repeated_name(line: Int)
  | bad_place(line: Int)

BadCatalog is Shown {
  fn text(self) -> LogLine {
    match self {
      :no_stars => "the catalog has no stars"
      :bad_name(line) => "line {line}: a name can't be blank or hold a control character"
      :repeated_name(line) => "line {line}: an earlier star has the same name"
      :bad_place(line) => "line {line}: ra must be from 0 to 360, and dec from -90 to 90"
    }
  }
}

// Reads CSV with the columns name, ra, dec and mag.
pub fn parse(text: Str) -> Catalog {
  var reader = csv.named_reader(text, ','), stars = List<Star>(), names = Set<Text>()
  while reader.next() {
    row = reader.decode<Row>(csv.RecordOptions { trim_cells: true })
    place = Place.checked(row.ra, row.dec) else fail BadCatalog.bad_place(reader.line)

    // Clients know a star only by its name, which is sent as the end of a line.
    if row.name.is_blank() or row.name.chars.any(char => char.is_unsafe_to_print()) {
      fail BadCatalog.bad_name(reader.line)
    }

    if not names.add(row.name) { fail BadCatalog.repeated_name(reader.line) }
    stars.push(Star(row.name, place, row.mag))
  }

  if stars.is_empty() { fail BadCatalog.no_stars }
  Catalog(stars)
}
