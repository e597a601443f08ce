// These tests judge a cut by plain geometry on small whole numbers, and share nothing with the
// view.
import random
import ./samples { corner_at }

type Spot = (Int, Int)

fn twice_area(a: Spot, b: Spot, c: Spot) -> Int {
  (b.0 - a.0) * (c.1 - a.1) - (b.1 - a.1) * (c.0 - a.0)
}

fn is_on(p: Spot, a: Spot, b: Spot) -> Bool {
  twice_area(a, b, p) == 0 and (a.0 - p.0) * (b.0 - p.0) + (a.1 - p.1) * (b.1 - p.1) <= 0
}

fn do_cross(a: Spot, b: Spot, c: Spot, d: Spot) -> Bool {
  twice_area(a, b, c) * twice_area(a, b, d) < 0 and twice_area(c, d, a) * twice_area(c, d, b) < 0
}

// Whether the outline neither crosses nor touches itself.
fn is_simple(spots: [Spot]) -> Bool {
  n = spots.size
  for i in 0..n {
    (a, b) = (spots[i], spots[(i + 1) % n])
    for j in 0..n {
      if j != i and j != (i + 1) % n and is_on(spots[j], a, b) { return false }
      if do_cross(a, b, spots[j], spots[(j + 1) % n]) { return false }
    }
  }

  true
}

fn fan_of(count: Size) -> List<Piece> { List.filled_by(count - 2, i => [0, i + 1, i + 2]) }

// Each triangle's area, which is negative if it's turned over.
fn areas(spots: [Spot], pieces: [Piece]) -> List<Int> {
  facing = fan_of(spots.size).sum(p => twice_area(spots[p[0]], spots[p[1]], spots[p[2]])).sign()
  pieces.map(p => facing * twice_area(spots[p[0]], spots[p[1]], spots[p[2]]))
}

// Whether the triangles' edges cancel each other, apart from the face's own. If none is turned over
// either, they cover the face exactly. Corners that are equal in the outline count as one.
fn has_outline<T: Key + Plain>(outline: [T], pieces: [Piece]) -> Bool {
  var balance = Map<(T, T), Int>()
  for piece in pieces {
    for side in 0..3 {
      balance.increment((outline[piece[side]], outline[piece[(side + 1) % 3]]))
    }
  }

  for at, corner in outline {
    balance.increment((outline[(at + 1) % outline.size], corner))
  }

  balance.all(((from, to), times) => balance.get((to, from)) == times)
}

// An outline that tells each visit to a place from the others.
fn visits(spots: [Spot]) -> List<Size> { List.filled_by(spots.size, at => at) }

// Ways to stand an outline up in space.
type Pose = flat | upright | sideways | slanted | far_away

// Each visit to a place gets its own texture coordinates, so that every join is a seam.
fn posed(spots: [Spot], pose: Pose) -> List<Corner> {
  List.filled_by(spots.size, at => Corner { ..placed(spots[at], pose), u: u32(at) })
}

fn placed(spot: Spot, pose: Pose) -> Corner {
  (s, t) = (F64(spot.0), F64(spot.1))
  match pose {
    :flat => corner_at(s, t, 0.0)
    :upright => corner_at(s, 7.0, t)
    :sideways => corner_at(-7.0, s, t)
    :slanted => corner_at(s + 2.0 * t, 3.0 * s - t, t - s)
    :far_away => corner_at(8e6 + s - t, 8e6 + t, s - 8e6)
  }
}

fn check_cut(spots: [Spot], pose: Pose) {
  (pieces, fan) = (cut(posed(spots, pose)), fan_of(spots.size))
  expect pieces.size == spots.size - 2 and has_outline(visits(spots), pieces)
  if areas(spots, fan).all(area => area >= 0) {
    expect pieces == fan
  } else if is_simple(spots) {
    expect areas(spots, pieces).all(area => area > 0)
  } else {
    expect pieces == fan or areas(spots, pieces).all(area => area >= 0)
  }
}

fn started_at(spots: [Spot], first: Size) -> List<Spot> { spots[first..] + spots[..first] }

const arrowhead: List<Spot> = [(0, 0), (2, 1), (4, 0), (2, 3)]
const ell: List<Spot> = [(0, 0), (2, 0), (2, 1), (1, 1), (1, 2), (0, 2)]

test "an arrowhead and an L are cut well, from any corner and either side" {
  (spots, pose) = (each(arrowhead, ell), each(Pose.all))
  for first in 0..spots.size {
    check_cut(started_at(spots, first), pose)
    check_cut(started_at(spots, first).reversed(), pose)
  }
}

test "a repeated corner doesn't keep a face from being cut well" {
  (repeated, times) = (each(ell), each(2, 3))
  spots = ell.flat_map(spot => List.filled(if spot == repeated { times } else { 1 }, spot))
  for first in 0..spots.size {
    outline = started_at(spots, first)
    pieces = cut(posed(outline, :slanted))
    expect has_outline(visits(outline), pieces) and areas(outline, pieces).all(area => area >= 0)
  }
}

test "a bent face is judged along its average normal, and not along an axis" {
  // From above, which is the nearest axis, this is an arrowhead whose fan would be turned over.
  bent = [
    corner_at(0.0, 0.0, 0.0),
    corner_at(2.0, 1.0, 3.0),
    corner_at(4.0, 0.0, 0.0),
    corner_at(2.0, 3.0, 2.0),
  ]
  expect cut(bent) == fan_of(4)
}

test "every face of up to five corners on a small grid is cut well" {
  set_time_limit(120s)
  count = each(3..=5)
  for code in 0..9.pow(count) {
    check_cut(List.filled_by(count, i => (code / 9.pow(i) % 3, code / 9.pow(i) / 3 % 3)), :flat)
  }
}

test "any outline is cut well, even a tangled one" (seed: Int, pose: Pose) {
  var rng = random.new(seed)
  for _ in 0..20 {
    check_cut(List.filled_by(4 + rng.below(9), _ => (rng.below(5), rng.below(5))), pose)
  }
}

// Some of these walk an edge both ways, with or without a hole at its end.
test "a tangle without seams stays a fan, or else is covered exactly" (seed: Int) {
  var rng = random.new(seed)
  for _ in 0..50 {
    spots = List.filled_by(4 + rng.below(12), _ => (rng.below(3), rng.below(3)))
    pieces = cut(spots.map(spot => placed(spot, :flat)))
    expect pieces.size == spots.size - 2 and has_outline(spots, pieces)
    expect pieces == fan_of(spots.size) or areas(spots, pieces).all(area => area >= 0)
  }
}

// Random corners seldom make a simple outline, so this adds them only where it stays simple. The
// grid is small, so that many of them line up.
test "any simple outline is cut well, as it grows" (seed: Int, pose: Pose) {
  var rng = random.new(seed), spots: List<Spot> = [(3, 3), (5, 3), (4, 5)]
  for _ in 0..300 {
    at = rng.below(spots.size)
    spot = (spots[at].0 + rng.below(7) - 3, spots[at].1 + rng.below(7) - 3)
    grown = started_at(spots, at) + [spot]
    if not is_simple(grown) { continue }
    spots = grown
    check_cut(spots, pose)
  }
}

// If the triangles have the outline of the visits, and none is turned over, then the holes are
// open, and each visit's triangles are on its own side of the join.
fn check_holes(spots: [Spot], pose: Pose) {
  pieces = cut(posed(spots, pose))
  expect pieces.size == spots.size - 2 and has_outline(visits(spots), pieces)
  expect areas(spots, pieces).all(area => area > 0)
}

// Goes from this corner to the hole's first, round the hole, and back.
fn with_hole(spots: [Spot], at: Size, hole: [Spot]) -> List<Spot> {
  spots[..=at] + hole + [hole[0]] + spots[at..]
}

// Whether a step from this visit toward p goes into the face, which is on the left of its edges.
fn leads_inside(spots: [Spot], at: Size, p: Spot) -> Bool {
  (a, b, c) = (spots[(at + spots.size - 1) % spots.size], spots[at], spots[(at + 1) % spots.size])
  sides = [twice_area(a, b, p) > 0, twice_area(b, c, p) > 0]
  if twice_area(a, b, c) > 0 { sides == [true, true] } else { sides.has(true) }
}

// Whether a counterclockwise outline only meets itself at corners, and doesn't cross itself there.
fn is_untangled(spots: [Spot]) -> Bool {
  n = spots.size
  for i in 0..n {
    (a, b) = (spots[i], spots[(i + 1) % n])
    for j, p in spots {
      if p != a and p != b and is_on(p, a, b) { return false }
      if do_cross(a, b, p, spots[(j + 1) % n]) { return false }
      if p == a and leads_inside(spots, j, b) { return false }
      if p == b and leads_inside(spots, j, a) { return false }
    }
  }

  fan_of(n).sum(p => twice_area(spots[p[0]], spots[p[1]], spots[p[2]])) > 0
}

const wall: List<Spot> = [(0, 0), (4, 0), (4, 4), (0, 4)]
const window: List<Spot> = [(1, 1), (1, 3), (3, 3), (3, 1)]

test "a window stays open, wherever its wall starts or is joined, from either side" {
  pose = each(Pose.all)
  walls = List
    .filled_by(16, join => with_hole(wall, join / 4, started_at(window, join % 4)))
    .filter(spots => is_untangled(spots))
  expect walls.size == 12
  for spots in walls {
    for first in 0..spots.size {
      check_holes(started_at(spots, first), pose)
      check_holes(started_at(spots, first).reversed(), pose)
    }
  }
}

// The joins pay no heed to what they cross or touch, so only the triangles' places can be judged.
test "any face's holes stay open, whatever its joins cross" (seed: Int, pose: Pose) {
  var rng = random.new(seed), spots: List<Spot> = [(0, 0), (13, 0), (13, 13), (6, 12), (0, 13)]
  for cell in 0..9 {
    (x, y) = (cell % 3 * 4, cell / 3 * 4)
    hole = List.filled_by(3 + rng.below(2), _ => (x + 1 + rng.below(3), y + 1 + rng.below(3)))
    if not is_simple(hole) or not is_untangled(hole) { continue }
    grown = with_hole(spots, rng.below(spots.size), hole.reversed())
    spots = started_at(grown, rng.below(grown.size))
    for outline in [spots, spots.reversed()] {
      pieces = cut(outline.map(spot => placed(spot, pose)))
      expect pieces.size == outline.size - 2 and areas(outline, pieces).all(area => area > 0)
      expect has_outline(outline, pieces)
    }
  }
}

fn near(spot: Spot, reach: Int, edit rng: random.Rng) -> Spot {
  (spot.0 + rng.below(2 * reach + 1) - reach, spot.1 + rng.below(2 * reach + 1) - reach)
}

// A hole is joined to any corner that can see it, so joins often share a corner or line up. A
// corner that's added to a join opens it into a further hole, which touches its neighbors.
test "any face's holes stay open, as it grows" (seed: Int, pose: Pose) {
  var rng = random.new(seed), spots: List<Spot> = [(0, 0), (9, 0), (9, 9), (0, 9)]
  for _ in 0..400 {
    at = rng.below(spots.size)
    spot = near(spots[at], 4, edit rng)
    added: List<Spot> = if rng.below(8) == 0 {
      [spot]
    } else {
      [spot, near(spot, 1, edit rng), near(spot, 2, edit rng)]
    }

    if added.any(new => spots.has(new)) { continue }
    if added is [a, b, c] and twice_area(a, b, c) >= 0 { continue }
    grown = if added.size == 1 {
      started_at(spots, at) + added
    } else {
      with_hole(spots, at, added)
    }

    if not is_untangled(grown) { continue }
    spots = started_at(grown, rng.below(grown.size))
    if not is_simple(spots) {
      check_holes(spots, pose)
      check_holes(spots.reversed(), pose)
    }
  }
}
