// Numbers a model's corners, so that triangles that touch can be found.

import ./model { Corner, Material, Triangle, corners_of, with_corner }

// A triangle whose corners are given by their numbers.
pub data Face { corners: [Size; 3], material: Material }

pub spec fn Face.has_corner(self, number: Int) -> Bool {
  number == @corners[0] or number == @corners[1] or number == @corners[2]
}

pub spec fn Face.has_edge(self, from: Int, to: Int) -> Bool {
  (from == @corners[0] and to == @corners[1])
    or (from == @corners[1] and to == @corners[2])
    or (from == @corners[2] and to == @corners[0])
}

pub type Mesh {
  pub readonly corners: List<Corner>,
  pub readonly faces: List<Face>,
  pub readonly triangles: ProofOnly<List<Triangle>>,  // The model that it was made from.
}
  claim @corners.all_distinct(corner => corner)
  claim @faces.size == @triangles.size
  claim every i, face in @faces { stands_for(@corners, face, @triangles[i]) }

spec fn names(corners: [Corner], number: Int, corner: Corner) -> Bool {
  0 <= number < corners.size and corners[number] == corner
}

spec fn stands_for(corners: [Corner], face: Face, triangle: Triangle) -> Bool {
  face.material == triangle.material
    and names(corners, face.corners[0], triangle.a)
    and names(corners, face.corners[1], triangle.b)
    and names(corners, face.corners[2], triangle.c)
}

type Numbering { corners: List<Corner> = [], numbers: Map<Corner, Size> = Map() }
  claim every corner, number in @numbers { names(@corners, number, corner) }
  claim every number, corner in @corners { @numbers.get(corner) == number }

fn Numbering.number(edit self, corner: Corner) -> Size {
  claim names(@corners, result, corner)
  claim @corners == old @corners or @corners == old @corners + [corner]
  claim @corners == with_corner(old @corners, corner)

  if @numbers.get(corner) is some(number) { return number }
  @numbers[corner] = @corners.size
  @corners.push(corner)
  @corners.size - 1
}

// Gives equal corners one number, counting in the order that they first appear.
pub fn weld(triangles: [Triangle]) -> Mesh {
  claim result.triangles == triangles and result.corners == corners_of(triangles)
  claim result.faces.size == triangles.size

  // A face's numbers name its triangle's very corners, so two on a seam never share a number.
  claim every i, triangle in triangles { stands_for(result.corners, result.faces[i], triangle) }

  var numbering = Numbering {}, faces = List<Face>()
  for at, triangle in triangles {
    invariant faces.size == at

    // Corners are only ever appended, so the earlier faces still name the right ones.
    invariant every i in 0..at { stands_for(numbering.corners, faces[i], triangles[i]) }

    a = numbering.number(triangle.a)
    b = numbering.number(triangle.b)
    c = numbering.number(triangle.c)
    faces.push(Face { corners: [a, b, c], material: triangle.material })
  }

  Mesh { corners: numbering.corners, faces, triangles: proof_only(triangles) }
}
