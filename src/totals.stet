// Counts and weights by type, for each layer.
import csv
import unicode { name_key }
import ./fragment { Fragment, Status }

// A layer's lines come in this order.
pub type Kind = identified | ambiguous | unidentified | waiting

// The line of its layer that a fragment is counted in.
pub data Verdict { kind: Kind, types: List<Text> = [] }

const separator = " / "

// A name such as "18 / 31" is bracketed among others, or it would read as two types.
pub fn Verdict.type_names(self) -> Text {
  if @types is [only] { return only }
  @types.map(name => if name.contains(separator) { "({name})" } else { name }).join(separator)
}

pub fn verdict_of(status: Status) -> Verdict {
  claim (result.kind is :waiting) == (status is not :recorded(_))
  claim if status is :recorded(names) {
    (result.kind is :ambiguous) == (names.size > 1)
      and (result.kind is :identified) == (names.size == 1)
  }

  // A line names just the types in the record, and none for a fragment that's in the queue.
  claim match status {
    :recorded(names) => result.types.size == names.size
      and (every name in result.types { names.has(name) })
      and every name in names { result.types.has(name) }
    else => result.types.is_empty()
  }

  :recorded(names) = status else return Verdict { kind: :waiting }
  Verdict {
    kind: match names.size {
      0 => :unidentified
      1 => :identified
      else => :ambiguous
    },
    types: names.keys().sorted(),
  }
}

// The count is of sherds. The weight is in hundredths of a gram, and is wide enough for any number
// of any weights.
pub data Tally { count: Size = 0, weight: i128 = 0 }

pub fn Tally.grams(self) -> Text { "{@weight / 100}.{Int(@weight % 100).zero_pad(2)}" }

pub data Line { verdict: Verdict, tally: Tally }
pub data Layer { name: Text, lines: List<Line>, total: Tally }

spec fn sherds_in(fragments: [Fragment]) -> Int { fragments.sum(fragment => fragment.tag.count) }

spec fn weight_of(fragments: [Fragment]) -> Int {
  fragments.sum(fragment => fragment.tag.grams.units)
}

fn tally_of(fragments: [Fragment]) -> Tally {
  claim is_tally_of(result, fragments)

  Tally {
    count: fragments.sum(fragment => fragment.tag.count),
    weight: fragments.sum(fragment => i128(fragment.tag.grams.units)),
  }
}

spec fn is_tally_of(tally: Tally, fragments: [Fragment]) -> Bool {
  tally.count == sherds_in(fragments) and tally.weight == weight_of(fragments)
}

spec fn adds_up_to(lines: [Line], total: Tally) -> Bool {
  lines.sum(line => line.tally.count) == total.count
    and lines.sum(line => line.tally.weight) == total.weight
}

spec fn with_verdict(fragments: [Fragment], verdict: Verdict) -> [Fragment] {
  fragments.filter(fragment => verdict_of(fragment.status) == verdict)
}

spec fn in_layer(fragments: [Fragment], name: Str) -> [Fragment] {
  fragments.filter(fragment => name_key(fragment.tag.layer) == name_key(name))
}

pub spec fn has_same_layer_totals(was: [Fragment], now: [Fragment]) -> Bool {
  every name: Text {
    sherds_in(in_layer(now, name)) == sherds_in(in_layer(was, name))
      and weight_of(in_layer(now, name)) == weight_of(in_layer(was, name))
  }
}

// True if the total is of just these fragments, and each line is of just those with its verdict.
spec fn is_layer_of(layer: Layer, fragments: [Fragment]) -> Bool {
  is_tally_of(layer.total, fragments)
    and (every line in layer.lines {
      is_tally_of(line.tally, with_verdict(fragments, line.verdict))
    })
    and every fragment in fragments {
      any line in layer.lines { line.verdict == verdict_of(fragment.status) }
    }
}

fn layer_of(fragments: [Fragment]) -> Layer {
  require fragments.size > 0

  claim result.name == fragments[0].tag.layer
  claim is_layer_of(result, fragments) and adds_up_to(result.lines, result.total)

  var tallies = Map<Verdict, Tally>()
  for at, fragment in fragments {
    invariant tallies.values().sum(tally => tally.count) == sherds_in(fragments[..at])
    invariant tallies.values().sum(tally => tally.weight) == weight_of(fragments[..at])
    invariant every done in fragments[..at] { tallies.has(verdict_of(done.status)) }
    invariant every verdict: Verdict {
      is_tally_of(tallies.get(verdict) else Tally {}, with_verdict(fragments[..at], verdict))
    }

    edit tally = tallies.get_or_insert(verdict_of(fragment.status), Tally {})
    tally.count += fragment.tag.count
    tally.weight += i128(fragment.tag.grams.units)
  }

  var lines = tallies.map((verdict, tally) => Line { verdict, tally })
  prove lines.sum(line => line.tally.count) == sherds_in(fragments)
  prove lines.sum(line => line.tally.weight) == weight_of(fragments)
  prove every line in lines {
    is_tally_of(line.tally, with_verdict(fragments, line.verdict))
  }

  lines.sort_by(line => (Int(line.verdict.kind), natural_order(line.verdict.type_names())))
  Layer { name: fragments[0].tag.layer, lines, total: tally_of(fragments) }
}

pub fn by_layer(fragments: [Fragment]) -> List<Layer> {
  // **Counted once.** Each layer's lines add up to its total, and the totals to the sherds,
  // however many of those are ambiguous.
  claim every layer in result { adds_up_to(layer.lines, layer.total) }
  claim result.sum(layer => layer.total.count) == sherds_in(fragments)
  claim result.sum(layer => layer.total.weight) == weight_of(fragments)

  // **In its own layer.** A layer counts just its own fragments, and every fragment has a layer.
  claim every layer in result { is_layer_of(layer, in_layer(fragments, layer.name)) }
  claim every fragment in fragments {
    any layer in result { name_key(layer.name) == name_key(fragment.tag.layer) }
  }

  groups = fragments.group_by(fragment => name_key(fragment.tag.layer))
  proof sum_by_groups(
    fragments,
    fragment => name_key(fragment.tag.layer),
    groups,
    fragment => fragment.tag.count,
  )
  proof sum_by_groups(
    fragments,
    fragment => name_key(fragment.tag.layer),
    groups,
    fragment => fragment.tag.grams.units,
  )
  prove every key, group in groups {
    name_key(group[0].tag.layer) == key
      and identical(group[..], in_layer(fragments, group[0].tag.layer))
  }

  var layers = groups.map((_, group) => layer_of(group))
  prove layers.sum(layer => layer.total.count) == sherds_in(fragments)
  prove layers.sum(layer => layer.total.weight) == weight_of(fragments)
  prove every layer in layers { is_layer_of(layer, in_layer(fragments, layer.name)) }
  prove every fragment in fragments {
    any layer in layers { name_key(layer.name) == name_key(fragment.tag.layer) }
  }

  layers.sort_by(layer => natural_order(layer.name))
  layers
}

// A sort key that puts layer 9 before layer 10. It ignores case, and numbers come before words.
fn natural_order(name: Str) -> List<(Bool, Size, List<u8>)> {
  name_key(name).bytes.chunks_by(byte => byte.is_digit()).map(run => {
    if run[0].is_digit() {
      digits = run[run.skip(0, "0")..]
      (false, digits.size, copy digits)
    } else {
      (true, 0, copy run)
    }
  })
}

// There are no subtotals, so that adding up a column counts nothing twice.
pub fn to_csv(layers: [Layer]) -> Text {
  var writer = csv.Writer.for_people(',', line_ending: :lf)
  writer.write_row(["layer", "status", "type", "count", "grams"])
  for layer in layers {
    for line in layer.lines {
      writer.write_row([
        layer.name,
        line.verdict.kind.name,
        line.verdict.type_names(),
        "{line.tally.count}",
        line.tally.grams(),
      ])
    }
  }

  writer.take_text()
}
