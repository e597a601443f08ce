// Cuts a face of any shape into triangles, by sweeping a line across it from left to right.
//
// What's still uncut is kept as rings of nodes, which run counterclockwise. At each corner, the
// sweep cuts off every triangle that the corner makes with its neighbors behind the line.
//
// A face reaches a hole by a join, which is an edge that it walks once each way. So it visits the
// join's ends more than once. Each visit is a corner, and gets the triangles between its own edges.

import ./pile { Pile }
import ./view { View }

// The places of a triangle's corners among its face's.
pub type Piece = [Size; 3]

// The corners from which a join is walked, one way and then the other.
pub data Join { out: Size, back: Size }

// Each corner has the node of its own number. One where a ring was split has a further node. A
// node leaves its ring when it's cut off with a triangle, or when its join is removed.
type Node { corner: Size, previous: Size, next: Size, is_in_ring: Bool = true }

// An edge that the line crosses, with the inside of the face above it. `latest` is the node that
// was swept last between this edge and the next one up.
type Floor { from: Size, to: Size, latest: Size }

type Sweep {
  nodes: List<Node>,
  is_swept: List<Bool>,                             // For each corner.
  floors: Pile<Floor> = Pile(max_block_size: 512),  // From the bottom up.
  pieces: List<Piece> = [],
}

// The sweep has found that the face crosses or touches itself.
type Tangled {}

// Returns triangles that cover the face exactly, with none turned over, and each on one side of
// every join. It may return none if the face crosses or touches itself, other than along a join.
pub fn cut_along_joins(seen: View) -> List<Piece>? { cut_across_joins(seen, []) }

// The same, but it first takes these joins out of the face. So they may cross anything, triangles
// may lie across them, and the triangles at each of their ends all go to one of the visits.
pub fn cut_across_joins(seen: View, joins: [Join]) -> List<Piece>? {
  count = seen.corner_count()
  var sweep = Sweep {
    nodes: List.filled_by(count, corner => {
      Node { corner, previous: (corner + count - 1) % count, next: (corner + 1) % count }
    }),
    is_swept: List.filled(count, false),
  }

  for join in joins { sweep.remove_join(join) }

  // An edge with no length has no direction, so it goes first, in a triangle with no area.
  var order = List<Size>()
  for corner in 0..count {
    if not sweep.nodes[corner].is_in_ring { continue }
    if seen.is_same_place(corner, sweep.nodes[corner].previous) {
      sweep.cut_off(corner)
    } else {
      order.push(corner)
    }
  }

  order.sort_with((first, second) => sweep.is_sooner(first, second, seen))
  for corner in order {
    sweep.visit(corner, seen) catch _ { return none }
  }

  if sweep.pieces.size == count - 2 and sweep.is_all_cut() { take sweep.pieces } else { none }
}

// Makes the hole a ring of its own, which `split` will join to the rest somewhere else.
fn Sweep.remove_join(edit self, join: Join) {
  (out, back) = (@nodes[join.out], @nodes[join.back])
  @link(out.previous, back.next)
  @link(back.previous, out.next)
  @nodes[join.out].is_in_ring = false
  @nodes[join.back].is_in_ring = false
}

// `visit` removes and inserts below the other floors through its place. So the visits to one place
// go clockwise: they end its floors from the bottom up, and then start new ones from the top down.
fn Sweep.is_sooner(self, first: Size, second: Size, seen: View) -> Bool {
  if not seen.is_same_place(first, second) { return seen.is_before(first, second) }
  (first_end, second_end) = (@far_end(first, seen), @far_end(second, seen))
  (is_first_behind, is_second_behind) =
    (seen.is_before(first_end, first), seen.is_before(second_end, second))
  if is_first_behind != is_second_behind { return is_first_behind }
  seen.turn(first, first_end, second_end) is :right
}

// The other end of the floor that this corner ends, or else of the edge that leaves it.
fn Sweep.far_end(self, corner: Size, seen: View) -> Size {
  before = @corner_before(corner)
  if seen.is_before(before, corner) { before } else { @corner_after(corner) }
}

fn Sweep.visit(edit self, corner: Size, seen: View) {
  (before, after) = (@corner_before(corner), @corner_after(corner))
  (ends_floor, starts_floor) = (@is_swept[before], not @is_swept[after])

  @floors.seek(floor => seen.turn(floor.from, floor.to, corner) is :left)
  if ends_floor and @floors.remove_above()?.to != corner { fail Tangled {} }

  // Whether the inside of the face is just below this corner.
  is_over_inside = if ends_floor == starts_floor {
    not ends_floor
  } else {
    seen.turn(before, corner, after) is :right
  }

  if is_over_inside {
    latest = @floors.below()?.latest else fail Tangled {}
    lower = if starts_floor { @split(corner, latest) } else { corner }
    if edit @floors.below() is some(floor) { floor.latest = lower }
    @cut_behind(lower, seen)
  }

  if starts_floor {
    @floors.insert(Floor { from: corner, to: after, latest: corner })
  }

  @cut_behind(corner, seen)
  @is_swept[corner] = true
}

fn Sweep.corner_before(self, node: Size) -> Size { @nodes[@nodes[node].previous].corner }
fn Sweep.corner_after(self, node: Size) -> Size { @nodes[@nodes[node].next].corner }

// Splits a ring along the line from the tip of a notch back to `latest`. The tip's node stays in
// the upper ring, and this returns its node in the lower one.
fn Sweep.split(edit self, tip: Size, latest: Size) -> Size {
  if not @nodes[latest].is_in_ring { fail Tangled {} }
  (before_tip, after_latest) = (@nodes[tip].previous, @nodes[latest].next)
  (lower_tip, lower_latest) = (@nodes.size, @nodes.size + 1)
  @nodes.push(@nodes[tip])
  @nodes.push(@nodes[latest])
  @link(latest, tip)
  @link(before_tip, lower_tip)
  @link(lower_tip, lower_latest)
  @link(lower_latest, after_latest)
  lower_tip
}

fn Sweep.cut_behind(edit self, node: Size, seen: View) {
  while @is_ear(@nodes[node].previous, @corner_before(@nodes[node].previous), seen) {
    @cut_off(@nodes[node].previous)
  }

  while @is_ear(@nodes[node].next, @corner_after(@nodes[node].next), seen) {
    @cut_off(@nodes[node].next)
  }
}

// Whether a neighbor of the current corner can be cut off, given the corner on its far side.
fn Sweep.is_ear(self, node: Size, far_corner: Size, seen: View) -> Bool {
  corner = @nodes[node].corner
  @is_swept[corner]
    and @is_swept[far_corner]
    and seen.turn(@corner_before(node), corner, @corner_after(node)) is :left
}

fn Sweep.cut_off(edit self, node: Size) {
  @pieces.push([@corner_before(node), @nodes[node].corner, @corner_after(node)])
  @nodes[node].is_in_ring = false
  @link(@nodes[node].previous, @nodes[node].next)
}

fn Sweep.link(edit self, from: Size, to: Size) {
  @nodes[from].next = to
  @nodes[to].previous = from
}

// A ring of two nodes has nothing inside it.
fn Sweep.is_all_cut(self) -> Bool {
  @nodes.all(node => not node.is_in_ring or node.previous == node.next)
}
