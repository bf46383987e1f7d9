import ./binary
import ./builder { Blueprint, PlannedSymbol }
import ./samples { SampleTarget }

fn names(table: [Symbol], wanted: fn(Symbol) -> Bool) -> List<Text> {
  table.filter(wanted).map(symbol => symbol.name.bytes.utf8_lossy())
}

const every_kind: List<PlannedSymbol> = [
  PlannedSymbol { name: "local", binding: :local },
  PlannedSymbol { name: "global" },
  PlannedSymbol { name: "weak", binding: :weak },
  PlannedSymbol { name: "hidden", is_hidden: true },
  PlannedSymbol { name: "undefined", is_defined: false },
  PlannedSymbol { name: "optional", is_defined: false, binding: :weak },
]

test "only a defined, visible symbol is an export" {
  blueprint = Blueprint { symbols: every_kind, has_section_headers: each(true, false) }
  bytes = builder.build(each(SampleTarget.all).target(), blueprint)
  table = binary.read(bytes).symbols
  expect names(table, symbol => symbol.is_export()) == ["global", "weak"]
  expect names(table, symbol => symbol.is_import()) == ["undefined", "optional"]
}
