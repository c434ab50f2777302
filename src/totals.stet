// Counts and weights by type, for each layer.
import csv
import unicode { name_key }
import ./fragment { Fragment, Status }

// A layer's lines come in this order.
pub type Kind = identified | ambiguous | unidentified | waiting

// The line of its layer that a fragment is counted in.
pub data Verdict { kind: Kind, types: List<Text> = [] }

const separator = " / "

// A name such as "18 / 31" is bracketed among others, or it would read as two types.
pub fn Verdict.type_names(self) -> Text {
  if @types is [only] { return only }
  @types.map(name => if name.contains(separator) { "({name})" } else { name }).join(separator)
}

pub fn verdict_of(status: Status) -> Verdict {
  claim (result.kind is :waiting) == (status is not :recorded(_))
  claim if status is :recorded(names) {
    (result.kind is :ambiguous) == (names.size > 1)
      and (result.kind is :identified) == (names.size == 1)
  }

  :recorded(names) = status else return Verdict { kind: :waiting }
  Verdict {
    kind: match names.size {
      0 => :unidentified
      1 => :identified
      else => :ambiguous
    },
    types: names.keys().sorted(),
  }
}

// The weight is in hundredths of a gram, and is wide enough for any number of any weights.
pub data Tally { count: Size = 0, weight: i128 = 0 }

pub fn Tally.grams(self) -> Text { "{@weight / 100}.{Int(@weight % 100).zero_pad(2)}" }

pub data Line { verdict: Verdict, tally: Tally }
pub data Layer { name: Text, lines: List<Line>, total: Tally }

spec fn weight_of(fragments: [Fragment]) -> Int { fragments.sum(find => find.tag.grams.units) }

fn tally_of(fragments: [Fragment]) -> Tally {
  claim is_tally_of(result, fragments)

  Tally { count: fragments.size, weight: fragments.sum(find => i128(find.tag.grams.units)) }
}

spec fn is_tally_of(tally: Tally, fragments: [Fragment]) -> Bool {
  tally.count == fragments.size and tally.weight == weight_of(fragments)
}

spec fn adds_up_to(lines: [Line], total: Tally) -> Bool {
  lines.sum(line => line.tally.count) == total.count
    and lines.sum(line => line.tally.weight) == total.weight
}

spec fn with_verdict(fragments: [Fragment], verdict: Verdict) -> [Fragment] {
  fragments.filter(find => verdict_of(find.status) == verdict)
}

fn layer_of(fragments: [Fragment]) -> Layer {
  require fragments.size > 0

  claim is_tally_of(result.total, fragments) and adds_up_to(result.lines, result.total)

  // Each line has just the fragments with its verdict.
  claim every line in result.lines {
    is_tally_of(line.tally, with_verdict(fragments, line.verdict))
  }

  var tallies = Map<Verdict, Tally>()
  for at, find in fragments {
    invariant tallies.values().sum(tally => tally.count) == at
    invariant tallies.values().sum(tally => tally.weight) == weight_of(fragments[..at])
    invariant every verdict: Verdict {
      is_tally_of(tallies.get(verdict) else Tally {}, with_verdict(fragments[..at], verdict))
    }

    edit tally = tallies.get_or_insert(verdict_of(find.status), Tally {})
    tally.count += 1
    tally.weight += i128(find.tag.grams.units)
  }

  var lines = tallies.map((verdict, tally) => Line { verdict, tally })
  prove lines.sum(line => line.tally.count) == fragments.size
  prove lines.sum(line => line.tally.weight) == weight_of(fragments)
  prove every line in lines {
    is_tally_of(line.tally, with_verdict(fragments, line.verdict))
  }

  lines.sort_by(line => (Int(line.verdict.kind), natural_order(line.verdict.type_names())))
  Layer { name: fragments[0].tag.layer, lines, total: tally_of(fragments) }
}

pub fn by_layer(fragments: [Fragment]) -> List<Layer> {
  // **Counted once.** Each layer's lines add up to its total, and the totals to the fragments,
  // however many of those are ambiguous.
  claim every layer in result { adds_up_to(layer.lines, layer.total) }
  claim result.sum(layer => layer.total.count) == fragments.size
  claim result.sum(layer => layer.total.weight) == weight_of(fragments)

  groups = fragments.group_by(find => name_key(find.tag.layer))
  proof sum_by_groups(fragments, find => name_key(find.tag.layer), groups, _ => 1)
  proof sum_by_groups(
    fragments,
    find => name_key(find.tag.layer),
    groups,
    find => find.tag.grams.units,
  )
  var layers = List<Layer>()
  for _, group in groups { layers.push(layer_of(group)) }
  prove layers.sum(layer => layer.total.count) == fragments.size
  prove layers.sum(layer => layer.total.weight) == weight_of(fragments)
  layers.sort_by(layer => natural_order(layer.name))
  layers
}

// A sort key that puts layer 9 before layer 10. It ignores case, and numbers come before words.
fn natural_order(name: Str) -> List<(Bool, Size, List<u8>)> {
  name_key(name).bytes.chunks_by(byte => byte.is_digit()).map(run => {
    if run[0].is_digit() {
      digits = run[run.skip(0, "0")..]
      (false, digits.size, copy digits)
    } else {
      (true, 0, copy run)
    }
  })
}

// There are no subtotals, so that adding up a column counts nothing twice.
pub fn to_csv(layers: [Layer]) -> Text {
  var writer = csv.Writer.for_people(',', line_ending: :lf)
  writer.write_row(["layer", "status", "type", "count", "grams"])
  for layer in layers {
    for line in layer.lines {
      writer.write_row([
        layer.name,
        line.verdict.kind.name,
        line.verdict.type_names(),
        "{line.tally.count}",
        line.tally.grams(),
      ])
    }
  }

  writer.take_text()
}
