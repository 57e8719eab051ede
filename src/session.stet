// One connection's searches, and the pictures that they solved. Searches take turns, a region at a
// time, so that a hopeless picture doesn't hold up the others. Nothing here waits or does any input
// or output.
import ./itinerary { Itinerary }
import ./labels { Roster }
import ./matching { Match }
import ./picture { Picture }
import ./protocol { Name, Notice, Request }
import ./questions { Kept }
import ./regions { Region }
import ./sky { Place }
import ./solver { Target }

pub const max_searches = 256
pub const max_kept = 256

pub data Search { name: Name, target: Target, itinerary: Itinerary }

pub type Session {
  pub readonly searches: List<Search> = [],  // The first has the next turn.
  pub readonly kept: List<Kept> = [],        // in the order that they were solved
}
  claim @searches.size <= max_searches
  claim @searches.all_distinct(search => search.name)
  claim every search in @searches { not search.itinerary.waiting.is_empty() }
  claim @kept.size <= max_kept
  // A name stands for one picture at most.
  claim @kept.all_distinct(picture => picture.name)
  claim every picture in @kept {
    every search in @searches { search.name != picture.name }
  }

pub fn Session.new() -> Session { Session {} }

pub fn Session.is_busy(self) -> Bool { not @searches.is_empty() }

pub fn Session.handle(edit self, take request: Request) -> Notice {
  // No request ends a search, changes its picture or takes a region out of it.
  claim @searches.size >= (old @searches).size
  claim every at, before in old @searches {
    @searches[at].name == before.name
      and identical(@searches[at].target, before.target)
      and @searches[at].itinerary.tried == before.itinerary.tried
  }

  // Nor does it touch a search that has another name, or give an answer.
  claim every at, before in old @searches {
    if not (old request is :hint(name, _) and name == before.name) {
      identical(@searches[at], before)
    }
  }

  claim result is not (:tried(_, _, _) | :solved(_, _) | :unsolved(_))

  // A picture is accepted just when there's room and its name is free, and is the one searched for.
  claim if old request is :solve(name, picture) {
    if (old @searches).size < 256 and every search in old @searches { search.name != name } {
      result is :searching(told)
        and told == name
        and @searches.size == (old @searches).size + 1
        and @searches.last() is some(search)
        and search.name == name
        and identical(search.target.picture, picture)
        and search.itinerary.tried.is_empty()
    } else {
      result is :refused(told, _) and told == name and identical(self, old self)
    }
  }

  // The hinted region is the next that its search tries, unless it has been tried already.
  claim if old request is :hint(name, place) {
    @searches.size == (old @searches).size and every search in @searches {
      if search.name == name and not search.itinerary.tried.has(regions.region_at(place)) {
        search.itinerary.waiting.first() == regions.region_at(place)
      }
    }
  }

  // A kept picture goes just when another is accepted under its name.
  claim if result is :searching(name) {
    identical(@kept, (old @kept).filter(picture => picture.name != name))
  } else {
    identical(@kept, old @kept)
  }

  match take request {
    :solve(name, picture) => @start(name, picture)
    :hint(name, place) => @hint(name, place)
  }
}

fn Session.start(edit self, name: Name, take picture: Picture) -> Notice {
  if @searches.any(search => search.name == name) { return :refused(name, "that name is in use") }

  if @searches.size >= max_searches { return :refused(name, "too many searches are under way") }
  @kept.retain(earlier => earlier.name != name)
  @searches.push(Search { name, target: Target(picture), itinerary: Itinerary() })
  :searching(name)
}

fn Session.hint(edit self, name: Name, place: Place) -> Notice {
  at = @searches.find_where(search => search.name == name)
    else return :ignored(name, "no such search is under way")
  :hinted(name, @searches[at].itinerary.promote(regions.likely_near(place)))
}

pub fn Session.save_roster(edit self, at: Size, take roster: Roster) { @kept[at].roster = roster }

// Has the first search try its next region, and then sends it to the back unless it's over.
pub fn Session.take_turn<E>(
  edit self,
  search_region: fn(Target, Region) -> Match? fails E,
) -> List<Notice> fails E {
  require @is_busy()
  spec first = old @searches[0]
  spec others = (old @searches)[1..]
  claim if fails { identical(self, old self) }

  // It reports its region, and then gives one answer at most.
  claim if succeeds {
    result.first() is some(:tried(name, count, region))
      and name == first.name
      and count == first.itinerary.tried.size + 1
      and region == first.itinerary.waiting[0]
      and result.size == if result.last() is some(:solved(_, _) | :unsolved(_)) { 2 } else { 1 }
  }

  // A search ends just when its answer is given, and the others move up. One that goes to the back
  // keeps its picture, and the order of its regions.
  claim if succeeds {
    @searches.size >= others.size and identical(@searches[..others.size], others)
  }

  claim if succeeds {
    if result.last() is some(:solved(name, _) | :unsolved(name)) {
      name == first.name and @searches.size == others.size
    } else {
      @searches.size == others.size + 1
        and @searches[others.size].name == first.name
        and identical(@searches[others.size].target, first.target)
        and @searches[others.size].itinerary.tried
          == first.itinerary.tried + [first.itinerary.waiting[0]]
        and @searches[others.size].itinerary.waiting == first.itinerary.waiting[1..]
    }
  }

  // It gives up only when this turn's region was the last of the whole sky.
  claim if succeeds and result.last() is some(:unsolved(_)) {
    every region in 0..regions.region_count {
      first.itinerary.tried.has(region) or region == first.itinerary.waiting[0]
    }
  }

  // A solved picture is kept with the match that was announced, and only the oldest makes room.
  claim if succeeds {
    if result.last() is some(:solved(name, found)) {
      @kept.last() is some(newest)
        and newest.name == name
        and identical(newest.found, found)
        and newest.roster is none
        and identical(@kept[..@kept.size - 1], (old @kept).last_items(255))
    } else {
      identical(@kept, old @kept)
    }
  }

  // The chart that's kept, and so answers the questions, has the pose that the client was told.
  claim if succeeds and result.last() is some(answer) and answer is :solved(_, _) {
    @kept.last() is some(newest) and answer.announces(newest.found.chart.pose)
  }

  region = @searches[0].itinerary.waiting[0]
  outcome = search_region(@searches[0].target, region)

  var search = @searches.remove(0)
  search.itinerary.advance()
  progress = Notice.tried(search.name, search.itinerary.tried.size, region)
  if outcome is some(found) {
    if @kept.size == max_kept { @kept.remove(0) }
    @kept.push(Kept { name: search.name, found })
    return [progress, :solved(search.name, found)]
  }

  if search.itinerary.is_finished() { return [progress, :unsolved(search.name)] }
  @searches.push(search)
  [progress]
}
