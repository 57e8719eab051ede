// One connection's searches. They take turns, a region at a time, so that a hopeless picture
// doesn't hold up the others. Nothing here waits or does any input or output.
import ./itinerary { Itinerary }
import ./picture { Picture }
import ./protocol { Name, Notice, Request }

pub const max_searches = 256

type Search { name: Name, picture: Picture, itinerary: Itinerary }

pub type Session { searches: List<Search> = [] }  // The first has the next turn.

pub fn Session.new() -> Session { Session {} }

pub fn Session.is_busy(self) -> Bool { not @searches.is_empty() }

pub fn Session.handle(edit self, take request: Request) -> Notice {
  match take request {
    :solve(name, picture) => @start(name, picture)
  }
}

fn Session.start(edit self, name: Name, take picture: Picture) -> Notice {
  if @searches.any(search => search.name == name) { return :refused(name, "that name is in use") }

  if @searches.size >= max_searches { return :refused(name, "too many searches are under way") }
  @searches.push(Search { name, picture, itinerary: Itinerary() })
  :searching(name)
}

// Ends the first search's turn, and sends it to the back unless it's over.
pub fn Session.finish_turn(edit self) -> List<Notice> {
  require @is_busy()

  var search = @searches.remove(0)
  region = search.itinerary.waiting[0]
  search.itinerary.advance()
  progress = Notice.tried(search.name, search.itinerary.tried.size, region)
  if search.itinerary.is_finished() { return [progress, :unsolved(search.name)] }
  @searches.push(search)
  [progress]
}
