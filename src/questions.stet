// Answers a question about a solved picture from its chart, and from nothing that was asked before.
import ./catalog { Catalog }
import ./labels { Roster, agree_with, labels_of }
import ./matching { Match }
import ./protocol { Name, Notice, Question }
import ./sky

// Only `which` needs the roster.
pub fn reply_to(
  name: Name,
  question: Question,
  found: Match,
  roster: Roster?,
  catalog: Catalog,
) -> Notice {
  // Each question gets its own kind of reply, under its own name.
  claim match question {
    :sky(pixel) => if found.chart.picture.contains(pixel) {
      result is :sky(told, _, _) and told == name
    } else {
      result is :ignored(told, _) and told == name
    }
    :pixel(place) => match found.chart.position_of(place.direction()) {
      some(position) =>
        result is :pixel(told, given) and told == name and identical(given, position)
      none => result is :outside(told) and told == name
    }
    :label(count) => {
      result is :labeled(told, labels)
        and told == name
        and identical(labels, labels_of(found, catalog, count))
        and agree_with(labels, found.pairs)
    }
    :which(spot) => if spot <= found.chart.picture.pixels.size {
      result is :which(told, number, _, _, star)
        and told == name
        and number == spot
        and roster is some(known)
        and star == known.star_of(spot, catalog)
    } else {
      result is :ignored(told, _) and told == name
    }
  }

  match question {
    :sky(pixel) => {
      if not found.chart.picture.contains(pixel) {
        return :ignored(name, "that pixel is outside the picture")
      }

      seen = found.chart.sky_at(pixel)
      :sky(name, sky.place_of(seen.direction), seen.is_sure)
    }
    :pixel(place) =>
      :pixel(name, found.chart.position_of(place.direction()) else return :outside(name))
    :label(count) => :labeled(name, labels_of(found, catalog, count))
    :which(spot) => {
      pixel = found.chart.picture.pixels.get(spot - 1)
        else return :ignored(name, "the picture doesn't have that many stars")
      seen = found.chart.sky_at(pixel)
      star = (roster else panic("`which` is asked with a roster")).star_of(spot, catalog)
      :which(name, spot, sky.place_of(seen.direction), seen.is_sure, star)
    }
  }
}
