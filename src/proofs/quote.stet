// Why a cell is written as the csv library writes it, whose rows are known to read back.
part of quote

// The library quotes any other cell, though it has no comma or quote mark.
spec fn is_ordinary(cell: [u8]) -> Bool {
  not cell.has('\r') and not cell.has('\n') and not cell.starts_with("\u{feff}")
}

spec fn doubled(cell: [u8]) -> [u8] {
  cell.flat_map(byte => if byte == '"' { ['"', '"'] } else { [byte] })
}

proof fn replace_doubles(cell: [u8]) {
  claim cell.replace("\"", "\"\"") == doubled(cell)
  decreases cell.size

  if cell.find_bytes("\"") is some(at) {
    replace_doubles(cell[at + 1..])
    leaves_alone(cell[..at])
    prove cell == cell[..at] + ['"'] + cell[at + 1..]
  }
}

proof fn leaves_alone(cell: [u8]) {
  require not cell.has('"')
  claim doubled(cell) == cell
}

proof fn format_doubles(cell: [u8]) {
  require cell.has(',') or cell.has('"')
  claim csv.format_cell(cell, false, ',') == "\"" + doubled(cell) + "\""
}
