// What a rules file defines outside of its kinds, for any formula to use.
import ./catalog { Catalog }
import ./effort { Effort }
import ./formula { Formula }

pub data Library {
  catalogs: Map<Text, Catalog> = Map(),
  definitions: Map<Text, Definition> = Map(),
}

// A `let`. One with no parameters is a setting. It can only use those above it, so none is
// circular.
pub data Definition {
  parameter_count: Size,
  body: Formula,
  effort: Effort?,  // none for a setting, which is only worked out once
} where body.reads.is_empty()

pub fn Library.has(self, name: Str) -> Bool { @catalogs.has(name) or @definitions.has(name) }

pub fn Library.catalog(self, name: Str) -> read Catalog {
  @catalogs.get(name) else panic("the parser only accepts a catalog that's defined")
}

pub fn Library.definition(self, name: Str) -> read Definition {
  @definitions.get(name) else panic("the parser only accepts a `let` that's defined")
}
