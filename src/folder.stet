// A dig's folder. types.csv belongs to the project and is only read, and finds.json is ours.
import io
import json
import ./dig { Dig }
import ./fragment { Fragment }
import ./sheet { Mistake }
import ./types_csv
import ./typology { Typology }

fn file_mistake(error: io.Error) -> Mistake { Mistake { message: "{error.unquoted()}" } }

// Keeps out any other run that might change the finds, until the result is dropped.
pub fn lock(folder: Path) -> io.Lock {
  io.lock("{folder}/", 0s) catch e {
    if e.reason is :busy {
      fail Mistake { message: "this dig is already open somewhere else" }
    }

    fail file_mistake(e)
  }
}

pub fn read_types(folder: Path) -> Typology {
  text = io.read_text("{folder}/types.csv") catch e { fail file_mistake(e) }
  types_csv.read(text) catch e { fail e.within("types.csv") }
}

fn read_fragments(folder: Path) -> List<Fragment> {
  bytes = io.read("{folder}/finds.json") catch e {
    if e.reason is :missing { return [] }
    fail file_mistake(e)
  }

  json.decode_saved<List<Fragment>>(bytes) catch e { fail Mistake { message: "finds.json: {e}" } }
}

// Any fragment whose matches have changed since it was saved comes back requeued.
pub fn load(folder: Path) -> Dig {
  typology = read_types(folder)
  fragments = read_fragments(folder)
  Dig.restore(typology, fragments) catch e { fail e.within("finds.json") }
}

pub fn save(folder: Path, site: Dig) {
  // It only succeeds once these very fragments have been written and synced.
  claim if succeeds {
    any io.save(_, contents, is_durable) returned _ {
      is_durable and json.spells(contents, site.fragments)
    }
  }

  io.save("{folder}/finds.json", json.encode(site.fragments)) catch e { fail file_mistake(e) }
}

// A save can fail after it has replaced the file, so undoing its change may take another one.
pub fn put_back(folder: Path, site: Dig) {
  if read_fragments(folder) != site.fragments { save(folder, site) }
}
