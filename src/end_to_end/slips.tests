// Small slips in the files, which mustn't change the bid.
import server/scenarios { CommandResult }
import ../main { Job, no_packs, one_main, refused }
import ../samples { unclosed }

const tile_rules = """
  kind main
    input length
    total = length + sum(above.total)
    material "tile" in m = length
  kind lateral like main
  """

test "ditto marks don't lose a pipe, whatever the cells before them" with scenarios {
  pipes = """
    pipe,# note,kind,into,length
    M1,,main,,100
    L1,wet,lateral,M1,200
    "L2, north",",lateral,M1,380
    L3,",lateral,M1,360

    """
  expect Job { rules: tile_rules, plan: pipes }.report() == refused("plan:4: {unclosed}")
}

test "an unclosed remark in the heading doesn't lose a pack" with scenarios {
  packs = """
    material,unit,pack,holds,price,"# remarks
    tile,m,roll,900,1800,fits 4"
    tile,m,coil,75,190,

    """
  expect Job { rules: tile_rules, plan: one_main, prices: packs }.quote()
    == refused("prices:1: {unclosed}")
}

test "an unclosed remark with a comma in it doesn't lose a pack" with scenarios {
  packs = """
    # remarks,material,unit,pack,holds,price
    "in stock, Regina,tile,m,roll,900,1800
    fits 4",tile,m,coil,75,190

    """
  expect Job { rules: tile_rules, plan: one_main, prices: packs }.quote()
    == refused("prices:2: {unclosed}")
}

test "1,000 isn't taken for two numbers" with scenarios {
  job = Job { rules: tile_rules.replace("m = length", "m = min(length, 1,000)"), plan: one_main }
  expect job.report() == refused(
    "rules:4: 1,000 could be one number or two, so leave out the comma, or put a space after it"
  )
}

test "no space around a cell or a label counts, even one that can't be seen" with scenarios {
  formulas = """
    kind main
      input length
      input soil as text
      material "sock\u{200b}" in m = if soil == "sand" then length else 0

    """
  pipes = """
    pipe,kind,into,length,soil
    M1,main,,900,sand\u{200b}
    M2,main,M1,100,sand\u{feff}
    M3, main, M1, 10, "sand"\u{20}
    M4,main,M1,500,clay

    """
  packs = "{no_packs}\nsock, m, \"roll, knit\" , 100, 50\n"
  stdout = """
    ORDER
    sock: need 1010 m, spare 90 m
      11 x roll, knit at 50.00 = 550.00

    TOTAL 550.00

    4 pipes. Checks: 0 passed, 0 failed.

    """
  expect Job { rules: formulas, plan: pipes, prices: packs }.quote() == CommandResult { stdout }
}

test "blank rows may come before the heading" with scenarios {
  packs = ",,\r\n{no_packs}\r\ntile,m,roll,900,1800\r\ntile,m,coil,75,190\r\n"
  stdout = """
    ORDER
    tile: need 900 m, spare 0 m
      1 x roll at 1800.00 = 1800.00

    TOTAL 1800.00

    1 pipe. Checks: 0 passed, 0 failed.

    """
  expect Job { rules: tile_rules, plan: ",,,\n \n{one_main}", prices: packs }.quote()
    == CommandResult { stdout }
}

test "a message counts the blank rows before the heading" with scenarios {
  pipes = ",,,,\npipe,kind,into,length,# remarks\nM1,main,,100,\"wet\nin spring\"\n"
  expect Job { rules: tile_rules, plan: pipes }.report() == refused("plan:3: {unclosed}")
}
