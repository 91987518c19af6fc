import ./samples { refusal_of, unclosed }

const heading = "material,unit,pack,holds,price"

fn refusal(text: Str) -> Text { refusal_of(() => read(text)) }

fn row_refusal(lines: Str) -> Text { refusal("{heading}\n{lines}") }

fn only_pack(holds: Str, price: Str) -> Pack {
  read("{heading}\ntile,m,roll,{holds},{price}").packs(Product { label: "tile", unit: "m" })[0]
}

test "a spreadsheet's export is read, with its columns in any order" {
  prices = read(
    "\u{feff}price,# remarks, pack ,holds,unit,material,#,\r\n"
      + " 240.75\u{a0},\"in stock, at 10, 20, 30 days\",coil,76.2,m,\"4\"\" tile, socked\",,\r\n"
      + ",,,,,,,\r\n,fittings,,,,,,\r\n31,,each,1,,guard,,\r\n"
      + "2300,,maxi roll,900,m,\"4\"\" tile, socked\",,\r\n"
  )
  expect prices.packs(Product { label: `4" tile, socked`, unit: "m" }) == [
    Pack { name: "coil", holds: 762, price: 24075 },
    Pack { name: "maxi roll", holds: 9000, price: 230000 },
  ]
  expect prices.packs(Product { label: "guard", unit: "" })
    == [Pack { name: "each", holds: 10, price: 3100 }]
}

test "a label and a unit have to match exactly" {
  prices = read("{heading}\ntile,m,roll,1,1\ntile,ft,roll,2,1\nTile,m,roll,3,1\ntile,m,Roll,4,1")
  expect prices.packs(Product { label: "tile", unit: "m" }).map(pack => pack.holds) == [10, 40]
  expect prices.packs(Product { label: "tile", unit: each("", "M") }).is_empty()
    and prices.packs(Product { label: "tile ", unit: "m" }).is_empty()
}

test "numbers are exact, up to their limits" {
  expect only_pack("0.1", "0") == Pack { name: "roll", holds: 1, price: 0 }
  expect only_pack("10000", "1000000") == Pack { name: "roll", holds: 100_000, price: 100_000_000 }
  expect only_pack(each("6.10", "61E-1", "6.1000000000000000000000000"), "1").holds == 61
  expect only_pack("1", each(".5", "0.500", "+5e-1")).price == 50
}

test "what a pack holds is never rounded or guessed at" {
  holds = each("0", "-1", "0.05", "6.15", "10000.1", "1.0000000000000000000001", "1e30", "75 m")
  expect row_refusal("tile,m,roll,{holds},1")
    == "2: this pack holds \"{holds}\", which isn't a multiple of 0.1 from 0.1 to 10,000"
}

test "nor is a price" {
  price = each("-0.01", "1000000.01", "3.255", "3.2500000000000000000001", "1e30", "$3", "1,800")
  expect row_refusal("tile,m,roll,1,\"{price}\"")
    == "2: the price is \"{price}\", which isn't from 0 to 1,000,000 with no fraction of a cent"
}

test "only the unit may be blank" {
  expect row_refusal("tile,,roll,1,1") == "accepted"
  expect row_refusal(" ,m,roll,1,1") == "2: this row has nothing under material"
  expect row_refusal("tile,m,,1,1") == "2: this row has nothing under pack"
  expect row_refusal("tile,m,roll,,1") == "2: this row has nothing under holds"
  expect row_refusal("tile,m,roll,1,") == "2: this row has nothing under price"
}

test "the heading has each of the five columns once, and no others" {
  expect refusal(heading) == "accepted"
  expect refusal(each("", "\n")) == "1: the price list has no heading"
  expect refusal("material,pack,holds,price") == "1: the heading has no column called unit"
  expect refusal("\n{heading},price") == "2: there are two columns called price"
  expect refusal("{heading},tax")
    == "1: a price list has no column called tax (a column of remarks begins with #)"
  expect refusal("{heading},\ntile,m,roll,1,1,5") == "2: column 6 has no heading"
}

test "other mistakes" {
  expect row_refusal("tile,m,roll,1,1\ncap,,roll,1,1\n tile,m,roll ,2,3")
    == "4: the pack roll of tile is already on line 2"
  expect row_refusal("tile,m,roll,900,1,800") == "2: this row has 6 cells, but the heading has 5"
  expect row_refusal("tile,m,\"ro\nll\",1,1") == "2: {unclosed}"
  expect row_refusal("tile,m,\"ro\tll\",1,1") == "2: there's a control character under pack"
  expect row_refusal("\"tile,m,roll,1,1") == "2: {unclosed}"
}

test "ditto marks in the remarks don't swallow a pack" {
  expect refusal("{heading},#\ntile,m,roll,900,1800,\"\ntile,m,coil,75,190,\"") == "2: {unclosed}"
  expect refusal("material,unit,pack,#,holds,price\n\"a, b\",m,roll,\",9,18\nc,m,coil,\",7,19")
    == "2: {unclosed}"
}
