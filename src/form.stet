// What she has typed into a form, and what it starts with.
import unicode { name_key }
import ./fragment { Count, Fragment, Grams, Name, Tag, read_count, read_grams, read_label }
import ./wording

pub table Field | title: Str {
  label         | "Label"
  layer         | "Layer"
  grams         | "Grams"
  count         | "Count"
}

pub data TagForm {
  label: Text = "",
  layer: Text = "",
  grams: Text = "",
  count: Text = "",
  // She starts past the label and the layer, if both were suggested for her.
  first_field: Field = :label,
}

// A tray is usually all from one layer, with labels that count up.
pub fn TagForm.following(fragments: [Fragment]) -> TagForm {
  last = fragments.last() else return TagForm {}
  label = next_label(last.tag.label) else return TagForm { layer: last.tag.layer }
  TagForm { label, layer: last.tag.layer, first_field: :grams }
}

pub fn TagForm.of(tag: Tag) -> TagForm {
  TagForm {
    label: tag.label,
    layer: tag.layer,
    grams: wording.grams(tag.grams),
    count: "{tag.count}",
  }
}

pub fn TagForm.tag(self) -> Tag { Tag.read(@label, @layer, @grams, @count) }

// Returns the field that a refusal takes her back to. With none, she stays where she is.
pub fn TagForm.field_to_fill(self) -> Field? {
  if @label.is_empty() { :label } else if @grams.is_empty() { :grams } else { none }
}

pub data SplitForm { label: Text, grams: Text = "", count: Text = "" }

// The sherds that a split takes out. They stay in their layer, so this is less than a tag.
pub data Portion { label: Name, grams: Grams, count: Count }

pub fn SplitForm.of(whole: Tag, fragments: [Fragment]) -> SplitForm {
  used = Set.of(fragments.map(fragment => name_key(fragment.tag.label)))
  var number = 2
  while used.has(name_key("{whole.label}/{number}")) { number += 1 }
  SplitForm { label: "{whole.label}/{number}" }
}

pub fn SplitForm.portion(self) -> Portion {
  Portion { label: read_label(@label), grams: read_grams(@grams), count: read_count(@count) }
}

pub data JoinForm { label: Text }

pub fn JoinForm.of(tipped: Tag) -> JoinForm {
  JoinForm { label: label_before_split(tipped.label) else "" }
}

// Drops the slash and the digits at the end of the label, if it has them.
fn label_before_split(label: Str) -> Str? {
  (stem, some(number)) = label.cut_last('/') else return none
  if number.is_empty() or not number.bytes.all(byte => byte.is_digit()) { return none }
  stem
}

expect label_before_split("B1/2") == "B1" and label_before_split("é/2/10") == "é/2"
expect label_before_split("B1/99999999999999999999") == "B1"
expect ["B1", "12", "B1/", "B1/2a", "B1/-2"].all(label => label_before_split(label) is none)

// Adds one to the number at the end of the label, if it has one.
fn next_label(label: Str) -> Text? {
  start = (label.bytes.find_last_where(byte => not byte.is_digit()) else -1) + 1
  number = try label[start..].to_int()
  "{label[..start]}{(try number.checked_add(1)).zero_pad(label.size - start)}"
}

expect next_label("A-9") == "A-10" and next_label("é009") == "é010" and next_label("7") == "8"
expect next_label("12a") is none and next_label("9223372036854775807") is none
