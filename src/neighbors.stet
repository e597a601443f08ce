// Finds which faces can follow each other in a strip.

import ./mesh { Face }
import ./model { Material }

// For each corner of a face, the face across the edge that's opposite it.
pub type Neighbors = [Size?; 3]

type Edge { from: Size, to: Size, material: Material }
type Side { face: Size, opposite: Size }

// Two faces are neighbors if they have one material and run along an edge in opposite directions,
// which means that they face the same way. Where more than two meet at an edge, they're paired off.
pub fn find(faces: [Face]) -> List<Neighbors> {
  var neighbors: List<Neighbors> = List.filled(faces.size, [none, none, none])
  var unpaired = Map<Edge, List<Side>>()
  for index, Face { corners, material } in faces {
    for opposite in 0..3 {
      (from, to) = (corners[(opposite + 1) % 3], corners[(opposite + 2) % 3])
      if take_one(edit unpaired, Edge { from: to, to: from, material }) is some(other) {
        neighbors[index][opposite] = other.face
        neighbors[other.face][other.opposite] = index
      } else {
        unpaired.get_or_insert(Edge { from, to, material }, []).push(Side { face: index, opposite })
      }
    }
  }

  neighbors
}

fn take_one(edit unpaired: Map<Edge, List<Side>>, edge: Edge) -> Side? {
  edit sides = try unpaired.get(edge)
  side = sides.pop()
  if sides.is_empty() { _ = unpaired.swap_remove(edge) }
  side
}
