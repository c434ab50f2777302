// A fragment's tag, or a part of one, while it's being typed.
import unicode { name_key }
import ./fragment { Fragment, Tag }
import ./wording

// Each number is the index of the fragment that the form is about.
pub type Purpose = adding | correcting(Size) | splitting(Size) | joining(Size)

pub data Form {
  purpose: Purpose = :adding,
  label: Text = "",
  layer: Text = "",
  grams: Text = "",
  count: Text = "",
  // True if the label and the layer were filled in for her.
  starts_at_grams: Bool = false,
}

pub fn Form.tag(self) -> Tag { Tag.read(@label, @layer, @grams, @count) }

// A tray is usually all from one layer, with labels that count up.
pub fn Form.following(fragments: [Fragment]) -> Form {
  last = fragments.last() else return Form {}
  label = next_label(last.tag.label) else return Form { layer: last.tag.layer }
  Form { label, layer: last.tag.layer, starts_at_grams: true }
}

pub fn Form.correcting(index: Size, tag: Tag) -> Form {
  Form {
    purpose: :correcting(index),
    label: tag.label,
    layer: tag.layer,
    grams: wording.grams(tag.grams),
    count: "{tag.count}",
  }
}

pub fn Form.splitting(index: Size, fragments: [Fragment]) -> Form {
  require index < fragments.size

  tag = fragments[index].tag
  used = Set.of(fragments.map(fragment => name_key(fragment.tag.label)))
  var number = 2
  while used.has(name_key("{tag.label}/{number}")) { number += 1 }
  Form { purpose: :splitting(index), label: "{tag.label}/{number}", layer: tag.layer }
}

pub fn Form.joining(index: Size, tag: Tag) -> Form {
  Form { purpose: :joining(index), label: label_before_split(tag.label) else "" }
}

// Drops the slash and the digits at the end of the label, if it has them.
fn label_before_split(label: Str) -> Str? {
  (stem, some(number)) = label.cut_last('/') else return none
  if number.is_empty() or not number.bytes.all(byte => byte.is_digit()) { return none }
  stem
}

expect label_before_split("B1/2") == "B1" and label_before_split("é/2/10") == "é/2"
expect label_before_split("B1/99999999999999999999") == "B1"
expect ["B1", "12", "B1/", "B1/2a", "B1/-2"].all(label => label_before_split(label) is none)

// Adds one to the number at the end of the label, if it has one.
fn next_label(label: Str) -> Text? {
  start = (label.bytes.find_last_where(byte => not byte.is_digit()) else -1) + 1
  number = try label[start..].to_int()
  "{label[..start]}{(try number.checked_add(1)).zero_pad(label.size - start)}"
}

expect next_label("A-9") == "A-10" and next_label("é009") == "é010" and next_label("7") == "8"
expect next_label("12a") is none and next_label("9223372036854775807") is none
