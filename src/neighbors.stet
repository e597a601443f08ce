// Finds which faces can follow each other in a strip.

import ./mesh { Face }
import ./model { Material }

// For each corner of a face, the face across the edge that's opposite it.
pub type Neighbors = [Size?; 3]

type Edge { from: Size, to: Size, material: Material }
type Side { face: Size, opposite: Size }

// Whether `other` has the face's material, and runs backward along the edge opposite that corner.
pub spec fn lies_across(face: Face, opposite: Int, other: Face) -> Bool {
  require 0 <= opposite < 3

  other.material == face.material
    and other.has_edge(face.corners[(opposite + 2) % 3], face.corners[(opposite + 1) % 3])
}

pub spec fn are_neighbors(faces: [Face], neighbors: [Neighbors]) -> Bool {
  neighbors.size == faces.size and every index in 0..faces.size, opposite in 0..3 {
    if neighbors[index][opposite] is some(other) {
      other < faces.size and lies_across(faces[index], opposite, faces[other])
    }
  }
}

spec fn is_along(faces: [Face], side: Side, edge: Edge) -> Bool {
  side.opposite < 3
    and faces.get(side.face) is some(face)
    and edge.material == face.material
    and edge.from == face.corners[(side.opposite + 1) % 3]
    and edge.to == face.corners[(side.opposite + 2) % 3]
}

spec fn are_filed(faces: [Face], unpaired: Map<Edge, List<Side>>) -> Bool {
  every edge, sides in unpaired {
    every side in sides { is_along(faces, side, edge) }
  }
}

// Two faces are neighbors if they have one material and run along an edge in opposite directions,
// which means that they face the same way. Where more than two meet at an edge, they're paired off.
pub fn find(faces: [Face]) -> List<Neighbors> {
  claim are_neighbors(faces, result)
  claim never panics

  var neighbors: List<Neighbors> = List.filled(faces.size, [none, none, none])
  var unpaired = Map<Edge, List<Side>>()
  for index, Face { corners, material } in faces {
    invariant are_neighbors(faces, neighbors) and are_filed(faces, unpaired)

    for opposite in 0..3 {
      invariant are_neighbors(faces, neighbors) and are_filed(faces, unpaired)

      (from, to) = (corners[(opposite + 1) % 3], corners[(opposite + 2) % 3])
      if take_one(edit unpaired, Edge { from: to, to: from, material }) is some(other) {
        neighbors[index][opposite] = other.face
        neighbors[other.face][other.opposite] = index
      } else {
        unpaired.get_or_insert(Edge { from, to, material }, []).push(Side { face: index, opposite })
      }
    }
  }

  neighbors
}

fn take_one(edit unpaired: Map<Edge, List<Side>>, edge: Edge) -> Side? {
  claim if result is some(side) { (old unpaired).get(edge) is some(had) and had.has(side) }
  claim every key, kept in unpaired {
    (old unpaired).get(key) is some(had) and kept.is_prefix_of(had)
  }

  edit sides = try unpaired.get(edge)
  side = sides.pop()
  if sides.is_empty() { _ = unpaired.swap_remove(edge) }
  side
}
