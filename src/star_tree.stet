// Finds the catalog's stars by place and by brightness at once. It's a k-d tree in which each node
// is brighter than all those below it, so a search for bright stars never visits the faint ones.
import sorted
import vectors
import ./sky { Direction }

// A star's position in the catalog, which is sorted brightest first.
pub type Rank = Size

// Of the nodes below this one, the lower half are at most `split` along `axis`, and the upper half
// are at least that.
type Node { direction: Direction, rank: Rank, axis: vectors.Axis = 0, split: F64 = 0.0 }

// A subtree's nodes are side by side: its root, and then each half.
type Subtree { start: Size, end: Size } where start <= end

fn Subtree.is_empty(self) -> Bool { @start == @end }

fn Subtree.lower(self) -> Subtree { Subtree { start: @start + 1, end: (@start + 1 + @end) / 2 } }

fn Subtree.upper(self) -> Subtree { Subtree { start: @lower().end, end: @end } }

pub type StarTree { nodes: List<Node> }

pub fn StarTree.new(directions: [Direction]) -> StarTree {
  var nodes = List.filled_by(directions.size, rank => Node { direction: directions[rank], rank })
  arrange(edit nodes)
  StarTree { nodes }
}

// allow(deep-input): each level has half as many nodes as the one above
fn arrange(edit nodes: [Node]) {
  claim terminates

  if nodes.size < 2 { return }
  nodes.swap(0, nodes.find_min_by(node => node.rank) else panic("there are nodes"))

  axis = widest_axis(nodes[1..])
  middle = Subtree { start: 0, end: nodes.size }.upper().start
  sorted.select_nth(
    edit nodes[1..],
    middle - 1,
    (a, b) => a.direction.component(axis) < b.direction.component(axis),
  )
  nodes[0].axis = axis
  nodes[0].split = nodes[middle].direction.component(axis)
  arrange(edit nodes[1..middle])
  arrange(edit nodes[middle..])
}

fn widest_axis(nodes: [Node]) -> vectors.Axis {
  var low = nodes[0].direction, high = nodes[0].direction
  for node in nodes {
    low = low.min(node.direction)
    high = high.max(node.direction)
  }

  (high - low).dominant_axis()
}

fn StarTree.whole(self) -> Subtree { Subtree { start: 0, end: @nodes.size } }

// Returns the `count` nearest stars that are brighter than `rank`, nearest first.
pub fn StarTree.nearest_brighter(self, center: Direction, rank: Rank, count: Size) -> List<Rank> {
  require count > 0

  var nearest = Nearest { center, rank, count }
  @gather(@whole(), edit nearest)
  nearest.found.map(star => star.rank)
}

type Found { distance_squared: F64, rank: Rank }
type Nearest { center: Direction, rank: Rank, count: Size, found: List<Found> = [] }

fn Nearest.has_room_at(self, distance_squared: F64) -> Bool {
  @found.size < @count or distance_squared < @found[@count - 1].distance_squared
}

fn StarTree.gather(self, subtree: Subtree, edit nearest: Nearest) {
  claim terminates
  decreases subtree.end - subtree.start

  if subtree.is_empty() { return }
  node = @nodes[subtree.start]
  if node.rank >= nearest.rank { return }

  distance_squared = (node.direction - nearest.center).length_squared()
  if nearest.has_room_at(distance_squared) {
    at = nearest.found.partition_point(star => star.distance_squared <= distance_squared)
    nearest.found.insert(at, Found { distance_squared, rank: node.rank })
    nearest.found.truncate(nearest.count)
  }

  gap = nearest.center.component(node.axis) - node.split
  @gather(if gap < 0.0 { subtree.lower() } else { subtree.upper() }, edit nearest)
  if nearest.has_room_at(gap * gap) {
    @gather(if gap < 0.0 { subtree.upper() } else { subtree.lower() }, edit nearest)
  }
}

// Returns the `count` brightest stars that are within `radius` of `center` in a straight line and
// pass `is_wanted`, brightest first.
pub fn StarTree.brightest_within(
  self,
  center: Direction,
  radius: F64,
  count: Size,
  is_wanted: fn(Direction) -> Bool,
) -> List<Rank> {
  var found = List<Rank>(), pending = Heap<(Rank, Subtree)>()
  @enqueue(@whole(), edit pending)
  while found.size < count {
    (rank, subtree) = pending.pop((a, b) => a.0 < b.0) else break
    node = @nodes[subtree.start]
    if (node.direction - center).length() <= radius and is_wanted(node.direction) {
      found.push(rank)
    }

    gap = center.component(node.axis) - node.split
    if gap <= radius { @enqueue(subtree.lower(), edit pending) }
    if gap >= -radius { @enqueue(subtree.upper(), edit pending) }
  }

  found
}

fn StarTree.enqueue(self, subtree: Subtree, edit pending: Heap<(Rank, Subtree)>) {
  if subtree.is_empty() { return }
  pending.push((@nodes[subtree.start].rank, subtree), (a, b) => a.0 < b.0)
}
