import ./fragment { Count }
import ./tests/samples { tag }

fn recorded(layer: Str, grams: Str, take names: List<Text>, count: Int = 1) -> Fragment {
  Fragment { tag: tag("x", layer, grams, count), status: :recorded(Set.of(names)) }
}

test "an ambiguous fragment is weighed once, on a line of its own" {
  layers = by_layer([
    Fragment { tag: tag("x", "1", "1") },
    recorded("1", "0.05", []),
    recorded("1", "10", ["Samian", "Oxford"]),
    recorded("1", "2.5", ["Samian"]),
    recorded("2", "7", ["Samian"]),
    recorded("1", "20", ["Oxford", "Samian"]),
    Fragment { tag: tag("x", "1", "3"), status: :requeued(Set.of(["Samian"])) },
  ])
  expect to_csv(layers) == """
    layer,status,type,count,grams
    1,identified,Samian,1,2.50
    1,ambiguous,Oxford / Samian,2,30.00
    1,unidentified,,1,0.05
    1,waiting,,2,4.00
    2,identified,Samian,1,7.00

    """
  expect layers.map(layer => (layer.total.count, layer.total.grams()))
    == [(6, "36.55"), (1, "7.00")]
}

test "two sets of types don't share a line, though their names run together the same way" {
  layers = by_layer([
    recorded("1", "1", ["18", "31", "37"]),
    recorded("1", "2", ["18 / 31", "37"]),
    recorded("1", "4", ["18 / 31"]),
  ])
  expect to_csv(layers) == """
    layer,status,type,count,grams
    1,identified,18 / 31,1,4.00
    1,ambiguous,18 / 31 / 37,1,1.00
    "1","ambiguous","(18 / 31) / 37","1","2.00"

    """
}

test "names that look like a number or a date are printed as they are" {
  expect to_csv(by_layer([recorded("1.10", "2", ["3-4"])]))
    == "layer,status,type,count,grams\n1.10,identified,3-4,1,2.00\n"
}

test "layers come in natural order, and capitals don't split one" {
  names = ["Pit 10", "10", "pit 9", "9", "PIT 9", "9a", "008"]
  layers = by_layer(names.map(name => recorded(name, "1", [])))
  expect layers.map(layer => "{layer.name}:{layer.total.count}").join(" ")
    == "008:1 9:1 9a:1 10:1 pit 9:2 Pit 10:1"
}

test "the largest weights add up exactly" {
  heavy = recorded("1", "92233720368547758.07", [])
  expect by_layer([heavy, heavy])[0].total.grams() == "184467440737095516.14"
}

type Letter = a | b | c

test "each line agrees with a count by hand" (fragments: List<(Letter, List<Letter>, u16, Count)>) {
  layers = by_layer(
    fragments.map(
      ((layer, types, grams, count)) => recorded(
        layer.name,
        "{grams}",
        types.map(pot => Text(pot.name)),
        count,
      )
    )
  )
  expect layers.sum(layer => layer.lines.sum(line => line.tally.count))
    == fragments.sum(fragment => fragment.3)
  for layer in layers {
    for line in layer.lines {
      counted = fragments.filter(
        ((home, types, _, _)) => home.name == layer.name
          and Letter.all.all(pot => types.has(pot) == line.verdict.type_names().contains(pot.name))
      )
      expect line.tally == Tally {
        count: counted.sum(fragment => fragment.3),
        weight: counted.sum(fragment => i128(fragment.2) * 100),
      }
    }
  }
}
