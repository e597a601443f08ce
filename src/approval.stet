// The last check on a file before it's saved. For strips, it's made with the farm's own C code.

import ./comparison { has_same_triangles, is_same_model }
import ./importing
import ./legacy { Legacy }
import ./materials { MaterialList }
import ./model { Triangle, max_corners }
import ./scaling { unscaled }

pub table Rejection | message: LogLine {
  unreadable        | "the old reader can't read it"
  different         | "the old reader recovers different triangles from it"
  larger            | "it's larger than the old writer's"
  not_imported_back | "importing it wouldn't give back the same triangles"
}

// Fails unless the file is fit to stand for the model. Returns the size of the old writer's file.
pub fn approve(model: [Triangle], file: [u8]) -> Size {
  claim if succeeds {
    any Legacy.read(read) returned recovered {
      read == file and has_same_triangles(recovered, model)
    }
  }

  claim if succeeds {
    any Legacy.write(written, limit) returned old_file {
      written == model
        and limit == 65_536
        and file.size <= old_file.size
        and result == old_file.size
    }
  }

  // A good file is never rejected, since each rejection is true of the file.
  claim if fails Rejection.larger {
    any Legacy.write(written, limit) returned old_file {
      written == model and limit == 65_536 and file.size > old_file.size
    }
  }

  claim if fails Rejection.unreadable { Legacy.read(file) failed _ }
  claim if fails Rejection.different {
    any Legacy.read(read) returned recovered {
      read == file and not has_same_triangles(recovered, model)
    }
  }

  old_size = Legacy.write(model, max_corners).size
  if file.size > old_size { fail Rejection.larger }

  recovered = Legacy.read(file) catch _ { fail Rejection.unreadable }
  if not is_same_model(recovered, model) { fail Rejection.different }
  old_size
}

// Fails unless importing the OBJ file with this list would give back the model.
pub fn approve_export(model: [Triangle], file: [u8], list: MaterialList) {
  claim if succeeds {
    any importing.read(read, used, scale) returned imported {
      read == file
        and identical(used, list)
        and identical(scale, unscaled)
        and has_same_triangles(imported, model)
    }
  }

  // A good export is never rejected.
  claim if fails {
    importing.read(file, list, unscaled) failed _
      or any importing.read(read, used, scale) returned imported {
        read == file
          and identical(used, list)
          and identical(scale, unscaled)
          and not has_same_triangles(imported, model)
      }
  }

  imported = importing.read(file, list, unscaled) catch _ { fail Rejection.not_imported_back }
  if not is_same_model(imported, model) { fail Rejection.not_imported_back }
}
