// Answers a question about a solved picture from its chart, and from nothing that was asked before.
import ./catalog { Catalog }
import ./chart { Chart }
import ./labels { labels_of }
import ./protocol { Name, Notice, Question }
import ./sky

pub fn reply_to(name: Name, question: Question, chart: Chart, catalog: Catalog) -> Notice {
  match question {
    :sky(pixel) => {
      if not chart.picture.contains(pixel) {
        return :ignored(name, "that pixel is outside the picture")
      }

      (direction, is_sure) = chart.direction_at(pixel)
      :sky(name, sky.place_of(direction), is_sure)
    }
    :pixel(place) => :pixel(name, chart.position_of(place.direction()) else return :outside(name))
    :label(count) => :labeled(name, labels_of(chart, catalog, count))
  }
}
