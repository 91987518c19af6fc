// What a rules file defines outside of its kinds, for any formula to use.
import ./catalog { Catalog }

pub data Library { catalogs: Map<Text, Catalog> = Map() }

pub fn Library.has(self, name: Str) -> Bool { @catalogs.has(name) }

pub fn Library.catalog(self, name: Str) -> read Catalog {
  @catalogs.get(name) else panic("the parser only accepts a catalog that's defined")
}
