// The order in which one search tries the sky's regions.
import ./regions { Region, region_count }

pub type Itinerary { pub readonly tried: List<Region>, pub readonly waiting: List<Region> }
  // Each region has been tried once, or else is waiting for its one turn.
  claim every region in 0..region_count { @tried.count_of(region) + @waiting.count_of(region) == 1 }

pub fn Itinerary.new() -> Itinerary {
  claim result.tried.is_empty()

  var waiting = List<Region>()
  for region in 0..region_count { waiting.push(region) }
  Itinerary { tried: [], waiting }
}

// Marks the region at the front as tried.
pub fn Itinerary.advance(edit self) {
  require not @waiting.is_empty()
  claim @tried == old @tried + [(old @waiting)[0]] and @waiting == (old @waiting)[1..]

  @tried.push(@waiting.remove(0))
}

// Moves these regions to the front, in this order, and returns how many were still waiting.
pub fn Itinerary.promote(edit self, likely: [Region]) -> Int {
  claim @tried == old @tried
  claim every region in old @waiting { @waiting.has(region) }
  claim if likely.first() is some(best) and not @tried.has(best) { @waiting.first() == best }

  var moved = 0
  for region in reverse likely {
    at = @waiting.find(region) else continue
    @waiting.insert(0, @waiting.remove(at))
    moved += 1
  }

  moved
}

pub fn Itinerary.is_finished(self) -> Bool {
  claim if result {
    every region in 0..region_count { @tried.has(region) }
  }

  @waiting.is_empty()
}
