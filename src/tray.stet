// Reads a tray, which is a CSV file that lists fragments to identify.
import unicode { name_key }
import ./fragment { Fragment, Tag, accounts_for }
import ./sheet { Row }

// The count's column is optional, and other columns are ignored.
pub fn read(text: Str) -> List<Tag> {
  source = sheet.read(text)
  label = find_column(source.header, "label")
  layer = find_column(source.header, "layer")
  grams = find_column(source.header, "grams")
  count = find_optional_column(source.header, "count")
  source.rows.map(row => {
    sherds = if count is some(at) { row.cells[at][..] } else { "" }
    Tag.read(row.cells[label], row.cells[layer], row.cells[grams], sherds) catch e {
      fail row.mistake(e.message)
    }
  })
}

fn find_column(header: Row, name: Str) -> Size {
  find_optional_column(header, name) else fail header.mistake("there's no column called {name}")
}

fn find_optional_column(header: Row, name: Str) -> Size? {
  if header.cells.count(cell => name_key(cell) == name) > 1 {
    fail header.mistake("there are two columns called {name}")
  }

  header.cells.find_where(cell => name_key(cell) == name)
}

// Leaves out the tags that the dig already has, or had before a correction, a split or a join, so
// that adding a tray again counts nothing twice.
pub fn new_tags(tags: [Tag], fragments: [Fragment]) -> List<Tag> {
  claim result == tags.filter(tag => not accounts_for(fragments, tag))

  var known = Set<Tag>()
  for at, fragment in fragments {
    invariant every tag: Tag { known.has(tag) == accounts_for(fragments[..at], tag) }

    known.add(fragment.tag)
    known.add_all(fragment.former_tags)
  }

  tags.filter(tag => not known.has(tag))
}
