// The list of fragments, and the totals for each layer.
import extra/term_ui as ui
import extra/tui { Style }
import ./app { App }
import ./totals { Layer, Tally }
import ./wording

const fragment_columns = [
  ui.TableColumn { title: "Label", width: :at_most(20) },
  ui.TableColumn { title: "Layer", width: :at_most(16) },
  ui.TableColumn { title: "Count", width: :fit, align: :right },
  ui.TableColumn { title: "Grams", width: :fit, align: :right },
  ui.TableColumn { title: "Type" },
]

pub fn fragments(edit app: App) {
  count = app.dig.fragments.size
  ui.panel("Fragments", height: :fill, padding: (1, 0), () => {
    app.selected_fragment = ui.table_list(
      "fragments",
      fragment_columns,
      count,
      app.selected_fragment,
      (row, column) => {
        fragment = app.dig.fragments[row]
        match column {
          0 => ui.text(fragment.tag.label)
          1 => ui.text(fragment.tag.layer)
          2 => ui.label("{fragment.tag.count}", align: :right)
          3 => ui.label(fragment.tag.grams.text(), align: :right)
          else => ui.label(wording.status(fragment.status), style: Style {
            color: if fragment.is_queued() { :yellow } else { :usual },
          })
        }
      },
    )
  })

  if count == 0 { return }
  if ui.is_pressed(:enter, help: "open") { app.open_selected() }
  if ui.is_pressed(:char('e'), help: "edit the tag") { app.start_correcting() }
  if ui.is_pressed(:char('d'), help: "remove") { app.start_removing() }
}

pub fn totals(layers: [Layer]) {
  // Each row is a layer's total, or one of its lines.
  var rows = List<(Size, Size?)>()
  for at, layer in layers {
    rows.push((at, none))
    for line in 0..layer.lines.size { rows.push((at, line)) }
  }

  // A few full fragments make a count that needs more than the usual room.
  count_width = max(7, layers.map(layer => "{layer.total.count}".size).max() else 0)
  ui.panel("Totals by layer", height: :fill, padding: (1, 0), () => {
    ui.row(() => {
      totals_row("Layer", "Type", "Count", "Grams", count_width, Style { bold: true })
      ui.label(" ")  // The list keeps this column for its scrollbar.
    })

    ui.scroll_list("totals", rows.size, row => {
      layer = layers[rows[row].0]
      if rows[row].1 is some(at) {
        line = layer.lines[at]
        totals_row(
          "",
          wording.verdict(line.verdict),
          "{line.tally.count}",
          line.tally.grams(),
          count_width,
          Style {},
        )
      } else {
        totals_row(
          layer.name,
          "all fragments",
          "{layer.total.count}",
          layer.total.grams(),
          count_width,
          Style { color: :cyan, bold: true },
        )
      }
    })
  })
}

// A long list of types wraps, so that two ambiguous lines can be told apart.
fn totals_row(layer: Str, kind: Str, count: Str, grams: Str, count_width: Size, style: Style) {
  ui.row(gap: 1, style: style, () => {
    ui.text(layer, width: :fixed(12))
    ui.text(kind, width: :fill)
    ui.label(count, align: :right, width: :fixed(count_width))
    ui.label(grams, align: :right, width: :fixed(12))
  })
}
