// The names that a story declares at its top level. One can be used before it's declared, so each
// gets its number when it's first mentioned, and missing ones are reported at the end.
import ./lexer { Mistake }

data Entry { number: Size, first_line: Int, is_declared: Bool = false }

pub type Names { entries: Map<Text, Entry> = Map() }

pub fn Names.new() -> Names { Names {} }

pub fn Names.count(self) -> Size { @entries.size }

pub fn Names.in_order(self) -> List<Text> { @entries.keys() }

pub fn Names.mention(edit self, name: Str, line: Int) -> Size {
  number = @entries.size
  @entries.get_or_insert(name, Entry { number, first_line: line }).number
}

pub fn Names.declare(edit self, name: Str, line: Int) -> Size {
  number = @mention(name, line)
  if replace(edit @entries[name].is_declared, true) {
    fail Mistake { line, message: "`{name}` is declared twice" }
  }

  number
}

// `sort` says what the names are, as in "variable".
pub fn Names.check_all_declared(self, sort: Str) {
  for name, entry in @entries {
    if not entry.is_declared {
      fail Mistake { line: entry.first_line, message: "there's no {sort} called `{name}`" }
    }
  }
}
