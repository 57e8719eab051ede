import random
import /test/support/cameras { Camera, Speck, top_left_quarter }
import /test/support/errors { Limits, error_from_aim, error_in_picture, promised_limits }
import /test/support/fixtures { catalog_of, given_pose, match_anywhere }
import /test/support/flaws { Flaws, Hidden, as_if_rounded, ordinary }
import /test/support/skies { Star }

// Photographs the stars, and expects the camera's own pose back, with the stars rightly named.
fn expect_solved(edit rng: random.Rng, stars: [Star], camera: Camera, count: Size, flaws: Flaws) {
  specks = camera.photograph(edit rng, stars, count, flaws)
  found = match_anywhere(catalog_of(stars), camera, specks) else panic("the picture wasn't solved")
  limits = Limits { center: 1.0, rotation: 0.2, scales: (0.998, 1.002) }
  expect error_from_aim(camera, given_pose(found)).is_within(limits)

  // A spot can be a blend of two stars, so its name may be either's.
  for pair in found.pairs {
    star = stars.first_where(star => star.name == pair.star.name) else panic("no such star")
    speck = specks[pair.spot.number - 1]
    expect camera.pixel_of(star) is some((x, y)) and (x - speck.x).hypot(y - speck.y) < 5.0
  }
}

test "a flawed picture is solved at any scale, either way round, even where regions meet" {
  (ra, dec) = each((83.8, -5.4), (0.0, 0.0), (200.0, 88.0))
  scale = each(0.4, 8.0, 100.0)
  camera = Camera { ra, dec, scale, rotation: ra + scale, is_mirrored: each(false, true) }
  var rng = random.new(1)
  stars = skies.scatter(edit rng, 1500, ra, dec, scale / 2.0)
  expect_solved(edit rng, stars, camera, 40, ordinary)
}

test "a picture is solved when it goes much deeper than the catalog, or much less deep" {
  camera = Camera { ra: 10.0, dec: -60.0, scale: 5.0 }
  var rng = random.new(2)
  stars = skies.scatter(edit rng, 3000, camera.ra, camera.dec, 2.0)
  expect_solved(edit rng, stars, camera, 12, as_if_rounded)
  expect match_anywhere(catalog_of(stars[..100]), camera, camera.photograph(edit rng, stars, 500))
    is not none
}

test "a picture is solved with part of its frame hidden" {
  camera = Camera { ra: 83.0, dec: -20.0, scale: 30.0, rotation: 40.0 }
  var rng = random.new(each(0..3))
  stars = skies.scatter(edit rng, 600, camera.ra, camera.dec, 7.5)
  expect_solved(edit rng, stars, camera, 60, Flaws { ..ordinary, hidden: each(Hidden.all) })
}

// A lens that distorts has a range of scales, from its center's to the average out to a corner.
fn expect_true_pose(found: Match, camera: Camera) {
  (least, most) = (min(camera.distortion, 0.0) - 0.005, max(camera.distortion, 0.0) + 0.005)
  limits = Limits { center: 3.75, rotation: 0.4, scales: (1.0 / (1.0 + most), 1.0 / (1.0 + least)) }
  expect error_from_aim(camera, given_pose(found)).is_within(limits)
}

fn camera_with_lens(seed: u8, distortion: F64, distortion_power: Int = 2) -> Camera {
  (rotation, is_mirrored) = (7.0 * F64(seed), seed % 2 == 0)
  Camera { ra: 83.0, dec: 0.0, scale: 30.0, rotation, is_mirrored, distortion, distortion_power }
}

fn search_field(seed: u8, camera: Camera, hidden: Hidden) -> Match? {
  var rng = random.new(seed)
  stars = skies.scatter(edit rng, 600, camera.ra, camera.dec, 7.5)
  specks = camera.photograph(edit rng, stars, 60, Flaws { ..ordinary, hidden })
  match_anywhere(catalog_of(stars), camera, specks)
}

test "a picture is solved through a lens that distorts a little, even if it's partly hidden" {
  seed: u8 = each(0, 1)
  camera = camera_with_lens(seed, each(-0.02, 0.01))
  found = search_field(seed, camera, each(Hidden.all)) else panic("the picture wasn't solved")
  expect_true_pose(found, camera)
}

// In each of these, a patch at the edge lines up first. In the last three, a stray star or two
// line up as well.
test "a lens that distorts a lot doesn't get the pose of one patch at the edge" {
  (seed, distortion, power, hidden) = each(
    (u8(36), 0.05, 2, Hidden.lower_half),
    (127, -0.02, 2, :all_but_a_quarter),
    (185, -0.05, 4, :nothing),
    (109, 0.01, 2, :middle),
    (136, 0.05, 2, :lower_half),
  )
  camera = camera_with_lens(seed, distortion, power)
  found = search_field(seed, camera, hidden) else panic("the picture wasn't solved")
  expect_true_pose(found, camera)
}

test "whatever the lens and however much is hidden, a pose that's given is true" (seed: u8) {
  (distortion, power) = [(0.05, 2), (-0.1, 2), (0.03, 4), (-0.05, 4)][seed / 2 % 4]
  camera = camera_with_lens(seed, distortion, power)
  if search_field(seed, camera, Hidden.all[seed / 8 % 4]) is some(found) {
    expect_true_pose(found, camera)
  }
}

// These have no one scale, so they're held to the limits in NOTES.md, around the scales they have.
fn expect_fair_pose(found: Match, camera: Camera) {
  range = camera.stretch.abs() + camera.tilt.abs() + camera.distortion.abs() + 0.02
  limits = Limits { ..promised_limits(camera), scales: (1.0 - range, 1.0 + range) }
  expect error_from_aim(camera, given_pose(found)).is_within(limits)
}

test "a picture whose pixels aren't square gets its true center, or none" {
  seed: u8 = each(0, 1, 2, 3)
  camera = Camera { ..camera_with_lens(seed, 0.0), stretch: 0.036 }
  match search_field(seed, camera, :nothing) {
    some(found) => expect_fair_pose(found, camera)
    none => expect seed != 0
  }
}

test "a crop from a corner of a poor lens's frame gets its true center, or none" {
  seed: u8 = each(0, 1, 2, 3)
  camera = Camera { ..camera_with_lens(seed, -0.06), axis: (600.0, 450.0) }
  match search_field(seed, camera, :nothing) {
    some(found) => expect_fair_pose(found, camera)
    none => expect seed != 0
  }
}

test "however unevenly a picture is warped, a pose that's given is true" (seed: u8) {
  var rng = random.new(seed)
  amount = 2.0 * rng.float() - 1.0
  axis = (1200.0 * rng.float() - 600.0, 900.0 * rng.float() - 450.0)
  plain = camera_with_lens(seed, 0.0)
  camera = match seed / 2 % 4 {
    0 => Camera { ..plain, stretch: 0.05 * amount }
    1 => Camera { ..plain, distortion: 0.06 * amount, axis }
    2 => Camera { ..plain, tilt: 0.03 * amount }
    else => Camera { ..plain, stretch: 0.03 * amount, distortion: 0.04, axis, tilt: 0.01 }
  }

  if search_field(seed, camera, Hidden.all[seed / 8 % 4]) is some(found) {
    expect_fair_pose(found, camera)
  }
}

// Each word is X,Y,RA,DEC, brightest first. Returns the catalog's stars, and the picture's.
fn read_stars(listing: Str) -> (List<Star>, List<Speck>) {
  var stars = List<Star>(), specks = List<Speck>()
  for n, word in listing.words().list() {
    [x, y, ra, dec] = word.split(',').filter_map(part => part.to_float()) else panic("a bad star")
    stars.push(Star { name: "S {n + 1}", ra, dec, magnitude: F64(n + 1) })
    specks.push(Speck { name: "S {n + 1}", x, y })
  }

  (stars, specks)
}

fn is_near_or_unsolved(listing: Str, camera: Camera, degrees: F64) -> Bool {
  (stars, specks) = read_stars(listing)
  found = match_anywhere(catalog_of(stars), camera, specks) else return true
  error = error_from_aim(camera, given_pose(found))
  error.center * camera.scale / 3600.0 < degrees and not error.is_flipped
}

const corner_of_a_wide_frame = """
  216,370,123.938,31.223 607,165,119.432,34.315 1527,578,106.597,30.959 1276,975,109.723,26.061
  984,1066,113.424,24.682 1705,870,104.028,27.596 390,1406,120.212,19.952 1823,1253,102.346,22.999
  1286,425,110.029,32.514 1410,634,108.171,30.212 899,45,115.736,36.194 78,858,124.665,25.599
  1195,1169,110.623,23.672 1149,1090,111.284,24.573 1584,1298,105.480,22.375 663,220,118.624,33.833
  499,24,121.049,35.585 46,398,125.877,30.516 1440,463,107.872,32.228 837,442,116.047,31.691
  1804,465,102.770,32.420 1060,1252,112.275,22.555 205,346,124.112,31.455 920,31,115.468,36.384
  """

test "the corner of a frame that's 46 degrees wide gets its true center, or none" {
  camera = Camera { ra: 113.552, dec: 28.407, scale: 44.0, width: 2000, height: 1500 }
  expect is_near_or_unsolved(corner_of_a_wide_frame, camera, 0.07)
}

// Three of these land on a neighbor's spot, in a pose that fits only a band of the others.
const frame_drawn_too_tall = """
  3196,286,96.761,22.894 1612,858,101.042,21.546 3159,1427,96.916,20.149 1240,1446,102.023,20.119
  60,332,105.241,22.731 429,906,104.210,21.380 2729,1275,98.055,20.532 2164,1572,99.564,19.826
  590,755,103.789,21.754 1867,1775,100.352,19.336 849,1426,103.063,20.152 3524,2591,96.019,17.330
  1912,512,100.238,22.383 302,126,104.605,23.245 2969,955,97.402,21.295 982,2808,102.653,16.830
  3458,2586,96.190,17.345 862,118,103.090,23.301 3344,414,96.369,22.578 958,2709,102.720,17.067
  387,721,104.335,21.822 2901,947,97.584,21.317 3668,2938,95.666,16.489 3360,1394,96.381,20.219
  433,946,104.197,21.285 1964,527,100.097,22.347 875,2110,102.963,18.505 292,2918,104.438,16.535
  77,1528,105.100,19.860 984,2759,102.650,16.948
  """

test "a whole frame that's drawn 3.6% too tall gets its true center, or none" {
  camera = Camera { ra: 100.0, dec: 20.0, scale: 9.0, width: 4000, height: 3000 }
  expect is_near_or_unsolved(frame_drawn_too_tall, camera, 0.03)
}

// Perspective shears this crop, so its top and its sides aren't at right angles on the sky.
test "the corner of a frame that's 48 degrees wide gets its true rotation, or none" {
  frame = Camera { ra: 100.0, dec: 20.0, scale: 46.0, width: 4000, height: 3000 }
  camera = frame.cropped(0, 0, 2000, 1500)
  var rng = random.new(each(0..4)), error = 0.0
  stars = skies.scatter(edit rng, 1500, camera.ra, camera.dec, 30.0)
  if match_anywhere(catalog_of(stars), camera, camera.photograph(edit rng, stars, 100))
      is some(found) {
    error = error_in_picture(camera, given_pose(found)).rotation
  }

  expect error <= 1.15
}

// Photographs the 100 brightest stars of a new sky, and expects any pose that's given to be within
// the limits in NOTES.md. Returns whether there was one.
fn is_solved_truly(edit rng: random.Rng, camera: Camera, flaws: Flaws = Flaws {}) -> Bool {
  reach = (2500.0 * camera.scale / 3600.0).to_radians().atan()  // to a corner of the whole frame
  stars = skies.scatter(edit rng, 1500, camera.ra, camera.dec, reach.to_degrees())
  specks = camera.photograph(edit rng, stars, 100, flaws)
  found = match_anywhere(catalog_of(stars), camera, specks) else return false

  // A pixel covers less sky the further it is from the middle of the frame.
  tall = 1.0 / (1.0 + camera.stretch)
  scales = (0.98 * min(tall, 1.0) * reach.cos().powi(2), 1.02 * max(tall, 1.0))
  limits = Limits { ..promised_limits(camera), scales }
  expect error_in_picture(camera, given_pose(found)).is_within(limits)
  true
}

fn stretched_frame(edit rng: random.Rng, stretch: F64) -> Camera {
  Camera { ..cameras.any_frame(edit rng, 10.0), stretch }
}

test "the corner of a narrow frame, or a frame that's stretched by 1%, is always solved" (
  seed: u8,
) {
  var rng = random.new(seed)
  camera = match seed % 3 {
    0 => top_left_quarter(edit rng, 10.0)
    1 => top_left_quarter(edit rng, 20.0)
    else => stretched_frame(edit rng, 0.01)
  }

  expect is_solved_truly(edit rng, camera)
}

test "corners of wide frames get only true poses, and most get one up to 46 degrees" {
  set_time_limit(120s)
  (degrees, least) = each((30.0, 95), (38.0, 90), (46.0, 60), (54.0, 1))
  var rng = random.new(1), solved = 0
  for _ in 0..100 {
    if is_solved_truly(edit rng, top_left_quarter(edit rng, degrees)) { solved += 1 }
  }

  expect solved >= least
}

test "stretched frames get only true poses, and most get one" {
  set_time_limit(120s)
  stretch = each(0.02, 0.036, -0.036)
  var rng = random.new(1), solved = 0
  for _ in 0..100 {
    if is_solved_truly(edit rng, stretched_frame(edit rng, stretch)) { solved += 1 }
  }

  expect solved >= 90
}

test "however a frame is cropped and stretched, a pose that's given is true" (seed: u8) {
  set_time_limit(120s)
  var rng = random.new(seed)
  frame = cameras.any_frame(edit rng, 10.0 + 44.0 * rng.float())
  camera = Camera { ..frame.cropped_at_random(edit rng), stretch: 0.1 * rng.float() - 0.05 }
  _ = is_solved_truly(edit rng, camera, if seed % 2 == 0 { Flaws {} } else { ordinary })
}

test "a lone cluster in a corner gives the center only if the lens is true" {
  seed: u8 = each(0, 1)
  camera = camera_with_lens(seed, each(0.0, -0.02, 0.05))
  var rng = random.new(seed)
  cluster = skies.scatter(edit rng, 4000, camera.ra, camera.dec, 7.5)
    .filter(star => camera.pixel_of(star) is some((x, y)) and (x - 150.0).hypot(y - 150.0) < 120.0)
  specks = camera.photograph(edit rng, cluster, 60, as_if_rounded)
  match match_anywhere(catalog_of(cluster), camera, specks) {
    some(found) => expect_true_pose(found, camera)
    none => expect camera.distortion != 0.0
  }
}

// Fourteen bright stars lie in a row, 0.8 degrees north of the center, give or take `width`
// degrees.
fn chain_of_stars(edit rng: random.Rng, camera: Camera, width: F64) -> List<Star> {
  List.filled_by(14, n => Star {
    name: "Chain {n}",
    ra: camera.ra + 1.8 * rng.float() - 0.9,
    dec: camera.dec + 0.8 + width * rng.normal(),
    magnitude: F64(n) / 10.0 - 3.0,
  })
}

test "a row of stars isn't taken for its mirror image" {
  camera = Camera { ra: 83.0, dec: 0.0, scale: 10.0, is_mirrored: each(false, true) }
  var rng = random.new(each(0..4))
  stars = chain_of_stars(edit rng, camera, 0.0) + skies.scatter(edit rng, 10, 83.0, 0.0, 1.2)
  expect_solved(edit rng, stars, camera, 60, as_if_rounded)
}

const mirrored_row = """
  150,250,84.25,0.556 195,250,84.125,0.556 270,250,83.9167,0.556 300,250,83.8333,0.556
  390,250,83.5833,0.556 510,250,83.25,0.556 555,250,83.125,0.556 660,250,82.8333,0.556
  690,250,82.75,0.556 795,250,82.4583,0.556 870,250,82.25,0.556 1005,250,81.875,0.556
  1050,250,81.75,0.556
  """

// The wrong way round, the hot pixel lines up with a star that the picture missed.
test "one spot off a row of stars doesn't settle the mirroring" {
  camera = Camera { ra: 83.0, dec: 1.111, scale: 10.0, rotation: 180.0, is_mirrored: true }
  (row, specks) = read_stars(mirrored_row)
  missed = Star { name: "S 14", ra: 83.5, dec: 0.056, magnitude: 14.0 }
  hot_pixel = Speck { name: "", x: 420.0, y: 430.0 }
  expect match_anywhere(catalog_of(row + [missed]), camera, specks + [hot_pixel]) is none
}

test "however thin a chain of stars is, and whatever is around it, a pose that's given is true" (
  seed: u8,
) {
  camera = Camera { ..camera_with_lens(seed, 0.0), scale: 10.0 }
  var rng = random.new(seed)
  width = [0.0, 0.001, 0.003, 0.03][seed / 2 % 4]
  around = skies.scatter(edit rng, [0, 3, 10, 30][seed / 8 % 4], camera.ra, camera.dec, 1.2)
  stars = chain_of_stars(edit rng, camera, width) + around
  flaws = Flaws { ..as_if_rounded, false_stars: seed / 32 }
  if match_anywhere(catalog_of(stars), camera, camera.photograph(edit rng, stars, 60, flaws))
      is some(found) {
    expect_true_pose(found, camera)
  }
}

test "a picture of some other sky isn't solved" (seed: u8) {
  camera = Camera { ra: 10.0, dec: 20.0, scale: 5.0 }
  var rng = random.new(seed)
  known = skies.scatter(edit rng, 300, camera.ra, camera.dec, 1.5)
  unknown = skies.scatter(edit rng, 300, camera.ra, camera.dec, 1.5)
  expect match_anywhere(catalog_of(known), camera, camera.photograph(edit rng, unknown, Size(seed)))
    is none
}

test "stars in a row, in a lattice or all in one place don't confuse it" {
  camera = Camera { ra: 10.0, dec: 20.0, scale: 5.0 }
  var rng = random.new(3)
  stars = skies.scatter(edit rng, 300, camera.ra, camera.dec, 1.5)
  twins = stars[..20].map(star => Star { ..star, name: "B{star.name}", ra: 10.0, dec: 20.0 })
  (columns, step) = each((100, 12.0), (10, 90.0), (10, 0.0))
  specks = List.filled_by(100, i => Speck {
    name: "",
    x: F64(i % columns) * step,
    y: F64(i / columns) * step,
  })

  expect match_anywhere(catalog_of(stars + twins), camera, specks) is none
}

test "a picture of nothing but a crowded cluster is solved" {
  camera = Camera { ra: 250.4, dec: 36.5, scale: 2.0, rotation: 200.0 }
  var rng = random.new(each(0..5))
  stars = skies.scatter(edit rng, 300, camera.ra, camera.dec, 0.06)
  expect match_anywhere(
    catalog_of(stars),
    camera,
    camera.photograph(edit rng, stars, 200, ordinary),
  ) is some(found) and found.chart.pose.rotation().is_near(200.0, 0.5)
}

test "a tight knot of bright stars doesn't drown out the few around it" {
  camera = Camera { ra: 250.4, dec: 36.5, scale: 9.0 }
  var rng = random.new(each(0..5))
  knot = skies.scatter(edit rng, 100, camera.ra, camera.dec, 0.05)
  field = skies.scatter(edit rng, 20, camera.ra, camera.dec, 1.1)
  stars =
    knot + field.map(star => Star { ..star, name: "F{star.name}", magnitude: star.magnitude + 2.0 })
  expect match_anywhere(
    catalog_of(stars),
    camera,
    camera.photograph(edit rng, stars, 200, ordinary),
  ) is not none
}
