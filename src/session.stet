// One connection's searches. They take turns, a region at a time, so that a hopeless picture
// doesn't hold up the others. Nothing here waits or does any input or output.
import ./itinerary { Itinerary }
import ./matching { Match }
import ./picture { Picture }
import ./protocol { Name, Notice, Request }
import ./regions { Region }
import ./sky { Place }
import ./solver { Target }

pub const max_searches = 256

type Search { name: Name, target: Target, itinerary: Itinerary }

pub type Session { searches: List<Search> = [] }  // The first has the next turn.

pub fn Session.new() -> Session { Session {} }

pub fn Session.is_busy(self) -> Bool { not @searches.is_empty() }

pub fn Session.handle(edit self, take request: Request) -> Notice {
  match take request {
    :solve(name, picture) => @start(name, picture)
    :hint(name, place) => @hint(name, place)
  }
}

fn Session.start(edit self, name: Name, take picture: Picture) -> Notice {
  if @searches.any(search => search.name == name) { return :refused(name, "that name is in use") }

  if @searches.size >= max_searches { return :refused(name, "too many searches are under way") }
  @searches.push(Search { name, target: Target(picture), itinerary: Itinerary() })
  :searching(name)
}

fn Session.hint(edit self, name: Name, place: Place) -> Notice {
  at = @searches.find_where(search => search.name == name)
    else return :ignored(name, "no such search is under way")
  :hinted(name, @searches[at].itinerary.promote(regions.likely_near(place)))
}

// Has the first search try its next region, and then sends it to the back unless it's over.
pub fn Session.take_turn<E>(
  edit self,
  search_region: fn(Target, Region) -> Match? fails E,
) -> List<Notice> fails E {
  require @is_busy()

  region = @searches[0].itinerary.waiting[0]
  outcome = search_region(@searches[0].target, region)

  var search = @searches.remove(0)
  search.itinerary.advance()
  progress = Notice.tried(search.name, search.itinerary.tried.size, region)
  if outcome is some(found) { return [progress, :solved(search.name, found)] }
  if search.itinerary.is_finished() { return [progress, :unsolved(search.name)] }
  @searches.push(search)
  [progress]
}
