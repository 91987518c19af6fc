// The supplier's price list: a CSV file with a row for each pack.
import decimal
import ./mistake { Mistake }
import ./product { Product }
import ./rows { Row }

// Quantities are counted in tenths of their unit, and money in cents.
pub type Holds = Int where 1 <= it <= 100_000
pub type Price = Int where 0 <= it <= 100_000_000

pub data Pack { name: Text, holds: Holds, price: Price }

pub type Prices { by_product: Map<Product, List<Pack>> }

const columns: List<Text> = ["material", "unit", "pack", "holds", "price"]

pub fn read(text: Str) -> Prices {
  // There are as many packs as rows, and each row's is listed under its own material and unit.
  claim if succeeds {
    rows.open(text) returns some(file)
      and result.pack_count() == file.body().count(line => file.has_row(line))
      and every line in file.body() { result.has_pack_of(file, line) }
  }

  reader = rows.open(text) else fail Mistake { line: 1, message: "the price list has no heading" }
  reader.check_heading(columns, column => "a price list has no column called {column}")

  var prices = Prices { by_product: Map() }, lines = Map<(Product, Text), Int>()
  body = reader.body()
  for done, line in body {
    invariant prices.pack_count() == body[..done].count(it => reader.has_row(it))
    invariant every earlier in body[..done] { prices.has_pack_of(reader, earlier) }

    row = reader.row(line) else continue
    product = Product { label: filled(row, "material"), unit: row.cells.get("unit") else "" }
    pack = read_pack(row)
    if lines.get((product, pack.name)) is some(first) {
      fail row.mistake("the pack {pack.name} of {product.label} is already on line {first}")
    }

    lines[(product, pack.name)] = row.line
    prices.by_product.get_or_insert(product, []).push(pack)
  }

  prices
}

spec fn Prices.pack_count(self) -> Int { @by_product.values().sum(packs => packs.size) }

spec fn Prices.has_pack_of(self, reader: rows.Reader, line: Int) -> Bool {
  if reader.has_row(line) {
    reader.row(line) returns some(row)
      and row.cells.get("material") is some(label)
      and read_pack(row) returns pack
      and @by_product.get(Product { label, unit: row.cells.get("unit") else "" }) is some(packs)
      and packs.has(pack)
  }
}

// Returns a product's packs, in the order that they're listed.
pub fn Prices.packs(self, product: Product) -> [Pack] { @by_product.get(product) else [] }

fn filled(row: Row, column: Str) -> Text {
  row.cells.get(column) else fail row.mistake("this row has nothing under {column}")
}

fn read_pack(row: Row) -> Pack {
  (name, holds, price) = (filled(row, "pack"), filled(row, "holds"), filled(row, "price"))
  Pack {
    name,
    holds: read_holds(holds) else fail row.mistake(
      "this pack holds \"{holds}\", which isn't a multiple of 0.1 from 0.1 to 10,000"
    ),
    price: read_price(price) else fail row.mistake(
      "the price is \"{price}\", which isn't from 0 to 1,000,000 with no fraction of a cent"
    ),
  }
}

fn read_holds(cell: Str) -> Holds? { Holds.of(try decimal.read(cell, 1)) }
fn read_price(cell: Str) -> Price? { Price.of(try decimal.read(cell, 2)) }
