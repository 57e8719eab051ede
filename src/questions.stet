// Answers a question about a solved picture from its chart, and from nothing that was asked before.
import ./catalog { Catalog }
import ./labels { Roster, agree_with, labels_of }
import ./matching { Match }
import ./protocol { Name, Notice, Question }
import ./sky

// A solved picture. Its roster takes far longer to make than a hinted search does, so it isn't
// saved here until the first `which`.
pub data Kept { name: Name, found: Match, roster: Roster? = none }

// The roster that a kept picture has, or will have once `which` is asked.
pub spec fn roster_of(kept: Kept, catalog: Catalog) -> Roster {
  kept.roster else Roster(kept.found, catalog)
}

pub fn reply_to(question: Question, kept: Kept, catalog: Catalog) -> Notice {
  // Each question gets its own kind of reply, under its own name.
  claim match question {
    :sky(pixel) => if kept.found.chart.picture.contains(pixel) {
      result is :sky(told, _, _) and told == kept.name
    } else {
      result is :ignored(told, _) and told == kept.name
    }
    :pixel(place) => match kept.found.chart.position_of(place.direction()) {
      some(position) =>
        result is :pixel(told, given) and told == kept.name and identical(given, position)
      none => result is :outside(told) and told == kept.name
    }
    :label(count) => {
      result is :labeled(told, labels)
        and told == kept.name
        and identical(labels, labels_of(kept.found, catalog, count))
        and agree_with(labels, kept.found.pairs)
    }
    :which(spot) => if spot <= kept.found.chart.picture.pixels.size {
      result is :which(told, number, _, _, star)
        and told == kept.name
        and number == spot
        and star == roster_of(kept, catalog).star_of(spot, catalog)
    } else {
      result is :ignored(told, _) and told == kept.name
    }
  }

  name = kept.name
  chart = kept.found.chart
  match question {
    :sky(pixel) => {
      if not chart.picture.contains(pixel) {
        return :ignored(name, "that pixel is outside the picture")
      }

      seen = chart.sky_at(pixel)
      :sky(name, sky.place_of(seen.direction), seen.is_sure)
    }
    :pixel(place) => :pixel(name, chart.position_of(place.direction()) else return :outside(name))
    :label(count) => :labeled(name, labels_of(kept.found, catalog, count))
    :which(spot) => {
      pixel = chart.picture.pixels.get(spot - 1)
        else return :ignored(name, "the picture doesn't have that many stars")
      seen = chart.sky_at(pixel)
      :which(name, spot, sky.place_of(seen.direction), seen.is_sure, kept.star_of(spot, catalog))
    }
  }
}

// A saved roster only makes this quicker.
fn Kept.star_of(self, spot: Int, catalog: Catalog) -> Text? {
  match @roster {
    some(saved) => saved.star_of(spot, catalog)
    none => Roster(@found, catalog).star_of(spot, catalog)
  }
}
