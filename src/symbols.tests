import ./binary
import ./builder { Blueprint, PlannedSymbol }
import ./helpers
import ./samples { SampleTarget }

fn names(table: [Symbol], wanted: fn(Symbol) -> Bool) -> List<Text> {
  table.filter(wanted).map(symbol => symbol.name.bytes.utf8_lossy())
}

const every_kind: List<PlannedSymbol> = [
  PlannedSymbol { name: "local", binding: :local },
  PlannedSymbol { name: "global" },
  PlannedSymbol { name: "weak", binding: :weak },
  PlannedSymbol { name: "hidden", is_hidden: true },
  PlannedSymbol { name: "" },
  PlannedSymbol { name: "", is_defined: false },
  PlannedSymbol { name: "undefined", is_defined: false },
  PlannedSymbol { name: "optional", is_defined: false, binding: :weak },
]

test "only a defined, visible symbol is an export" {
  blueprint = Blueprint { symbols: every_kind, has_section_headers: each(true, false) }
  bytes = builder.build(each(SampleTarget.all).target(), blueprint)
  table = binary.read(bytes).symbols
  expect names(table, symbol => symbol.is_export()) == ["global", "weak"]
  expect names(table, symbol => symbol.is_import()) == ["undefined", "optional"]
}

// The null symbol comes first, and the symbol table follows the two segment headers.
table first_info_at(sample: SampleTarget) -> Int {
  :le32 or :be32 => 120 + 16 + 12
  :le64 or :be64 => 176 + 24 + 4
}

test "global, weak and GNU unique symbols are exports, if they're default or protected" {
  sample = each(SampleTarget.all)
  var bytes = builder.build(sample.target(), Blueprint { symbols: [PlannedSymbol { name: "f" }] })
  bindings: List<(u8, Binding)> = [(0, :local), (1, :global), (2, :weak), (10, :global)]
  visibilities: List<(u8, Bool)> = [(0, true), (1, false), (2, false), (3, true)]
  for (code, binding) in bindings {
    for (visibility, is_visible) in visibilities {
      // Neither the symbol's type nor a machine's own bits in st_other make a difference.
      for kind in u8(0)..16 {
        bytes[first_info_at(sample)] = (code << 4) | kind
        bytes[first_info_at(sample) + 1] = (kind << 4) | ((kind & 3) << 2) | visibility
        symbol = binary.read(bytes).symbols[1]
        expect symbol.binding == binding
        expect symbol.is_export() == (binding is not :local and is_visible)
      }
    }
  }
}

test "a definition with another file's version is an alias of a copied variable" {
  alias = Symbol { ..helpers.symbol("?environ@LIBC"), section: 7 }
  expect alias.is_import() and not alias.is_export()
}

test "a marker is an export with one of three exact names, or with its own version's" {
  for text in "_end _edata __bss_start _end@@V1 _edata@V2 V1@@V1 V2@V2".words() {
    expect helpers.symbol(text).is_marker()
  }

  for text in "end _END __end _end2 _init _etext V1 V1@@V2 V@@V1 f@@_end ?_end ?V1@V1".words() {
    expect not helpers.symbol(text).is_marker()
  }
}
