// With so few regions, hints often overlap each other and what has been tried.
type NearRegion = Int where 0 <= it < 8
type Step = advance | promote(List<NearRegion>)

test "a hint's regions go first in its order, and the rest keep theirs" (steps: List<Step>) {
  var itinerary = Itinerary(), waiting = List.filled_by(region_count, region => Region(region))
  for step in steps.first_items(region_count) {
    match step {
      :advance => {
        itinerary.advance()
        waiting.remove(0)
      }
      :promote(hinted) => {
        likely = Set.of(hinted).keys().map(region => Region(region))
        front = likely.filter(region => waiting.has(region))
        expect itinerary.promote(likely) == front.size
        waiting = front + waiting.filter(region => not likely.has(region))
      }
    }

    expect itinerary.waiting == waiting
  }
}
