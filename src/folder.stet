// A dig's folder. types.csv belongs to the project and is only read, and finds.json is ours.
import io
import json
import ./dig { Dig }
import ./fragment { Fragment }
import ./mistake { Mistake }
import ./saves { Unsaved }
import ./types_csv
import ./typology { Typology }

pub fn file_mistake(error: io.Error) -> Mistake { Mistake { message: "{error.unquoted()}" } }

// Keeps out any other run that might change the dig, until the result is dropped.
pub fn lock(folder: Path) -> io.Lock {
  io.lock("{folder}/", 0s) catch e {
    if e.reason is :busy {
      fail Mistake { message: "this dig is already open somewhere else" }
    }

    fail file_mistake(e)
  }
}

pub fn read_types(folder: Path) -> Typology {
  text = io.read_text("{folder}/types.csv") catch e { fail file_mistake(e) }
  types_csv.read(text) catch e { fail e.within("types.csv") }
}

// A new dig has no file yet, which is the same as an empty list.
fn read_saved(folder: Path) -> List<u8> {
  io.read("{folder}/finds.json") catch io.Error { reason: :missing, .. } { copy "[]".bytes }
}

fn read_fragments(folder: Path) -> List<Fragment> {
  bytes = read_saved(folder) catch e { fail file_mistake(e) }
  json.decode_saved<List<Fragment>>(bytes) catch e { fail Mistake { message: "finds.json: {e}" } }
}

// Any fragment whose matches have changed since it was saved comes back requeued.
pub fn load(folder: Path) -> Dig {
  typology = read_types(folder)
  fragments = read_fragments(folder)
  Dig.restore(typology, fragments) catch e { fail e.within("finds.json") }
}

pub fn save(folder: Path, dig: Dig) {
  // It only succeeds once these very fragments have been written and synced.
  claim if succeeds {
    any io.save(_, contents, is_durable) returned _ {
      is_durable and json.spells(contents, dig.fragments)
    }
  }

  // And then nothing is written over them.
  claim if succeeds { io.save.calls.size == 1 }

  before = read_saved(folder) catch e { fail Unsaved { cause: "{e.unquoted()}", is_undone: true } }
  io.save("{folder}/finds.json", json.encode(dig.fragments)) catch e {
    fail Unsaved { cause: "{e.unquoted()}", is_undone: put_back(folder, before) }
  }
}

// A save can fail after it has replaced the file, so undoing it may take another one. Returns false
// if that fails too.
fn put_back(folder: Path, before: [u8]) -> Bool {
  {
    if read_saved(folder) != before { io.save("{folder}/finds.json", before) }
    true
  } catch _ {
    false
  }
}
