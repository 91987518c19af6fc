// The rows that `quote --csv` prints.
import server/scenarios { CommandResult }
import ../main { Job, laterals, no_packs, overloaded }

test "--csv gives a row for each kind of pack that's bought" with scenarios {
  stdout = """
    material,unit,pack,count,price,cost
    100 mm tile,m,roll,1,1800.00,1800.00
    100 mm tile,m,coil,2,190.00,380.00
    end cap,,each,2,3.25,6.50

    """
  expect laterals.quote_csv() == CommandResult { stdout }
}

test "--csv has the plain quote's order" with scenarios {
  formulas = """
    kind main
      input size
      input length
      material "\{size} mm tile" in m = length
    """
  pipes = "pipe,kind,into,size,length\nM1,main,,300,61\nM2,main,M1,100,42400\nM3,main,M1,75,700\n"
  packs = """
    material,unit,pack,holds,price
    300 mm tile,m,stick,6.10,210.5
    100 mm tile,m,coil,76.2,190
    100 mm tile,m,roll,914.4,1850
    75 mm tile,m,coil,75,190
    75 mm tile,m,roll,900,1800
    250 mm tile,m,stick,6.1,105
    """
  stdout = """
    material,unit,pack,count,price,cost
    75 mm tile,m,roll,1,1800.00,1800.00
    100 mm tile,m,coil,5,190.00,950.00
    100 mm tile,m,roll,46,1850.00,85100.00
    300 mm tile,m,stick,10,210.50,2105.00

    """
  expect Job { rules: formulas, plan: pipes, prices: packs }.quote_csv() == CommandResult { stdout }
}

test "--csv quotes a cell only if it has a comma or a quote mark" with scenarios {
  formulas = """
    kind lateral
      input length
      material "4"" tile" in ft = length
      material "cap, split" = 1
      material "tape (2 in)" in ft = 3
    """
  pipes = "pipe,kind,into,length\nL1,lateral,,3000\nL2,lateral,L1,200\n"
  packs = """
    material,unit,pack,holds,price
    "4"" tile",ft,"roll, 3,000 ft",3000,1850
    "4"" tile",ft,250' coil,250,190
    "cap, split",,\"\""each\"\"",1,3.25
    "tape (2 in)",ft,"free roll",100,0
    """
  stdout = """
    material,unit,pack,count,price,cost
    "4"" tile",ft,"roll, 3,000 ft",1,1850.00,1850.00
    "4"" tile",ft,250' coil,1,190.00,190.00
    "cap, split",,\"\""each\"\"",2,3.25,6.50
    tape (2 in),ft,free roll,1,0.00,0.00

    """
  expect Job { rules: formulas, plan: pipes, prices: packs }.quote_csv() == CommandResult { stdout }
}

test "--csv leaves any other name as it is" with scenarios {
  name = each("=1+1", "-", "@home", "#4", "1/2", "007", "\\.", "a;b", "ea\u{feff}ch", "bo\u{ee}te")
  job = Job {
    rules: "kind main\n  material \"{name}\" = 1",
    plan: "pipe,kind,into\nM1,main,",
    prices: "{no_packs}\n{name},,{name},1,2",
  }

  expect job.quote_csv()
    == CommandResult { stdout: "material,unit,pack,count,price,cost\n{name},,{name},1,2.00,2.00\n" }
}

test "--csv exits with 1 for a failed check, and has no row for a deduction" with scenarios {
  formulas = "{laterals.rules}\n  material \"gravel\" in t = -2\n"
  pipes = "pipe,kind,into,length\nL1,lateral,,600\n"
  stdout = """
    material,unit,pack,count,price,cost
    100 mm tile,m,coil,8,190.00,1520.00
    end cap,,each,1,3.25,3.25

    """
  expect Job { ..laterals, rules: formulas, plan: pipes }.quote_csv()
    == CommandResult { exit_code: 1, stdout }
}

test "--csv gives only the heading if the job needs nothing" with scenarios {
  formulas = "kind old\n  input length\n  material \"100 mm tile\" in m = 0 - length\n"
  pipes = "pipe,kind,into,length\nL1,old,,40\n"
  stdout = "material,unit,pack,count,price,cost\n"
  expect Job { ..laterals, rules: formulas, plan: pipes }.quote_csv() == CommandResult { stdout }
}

const incomplete_row = "INCOMPLETE (run without --csv to see why),,,,,#N/A\n"

test "--csv orders the rest of an incomplete order, and says that it's short" with scenarios {
  trouble = each(
    `"riser" = 1`,                 // no price
    `"100 mm tile" = 1`,           // no price in this unit
    `"wire" in m = 400000`,        // over the limit
    `"stone" in t = 10 ^ 15`,      // too large to add up
    `"tee" = 1 / 0`,               // left out, with no line of its own
    `"{1 / 0} mm tile" in m = 1`,  // left out for its label
  )

  stdout = """
    material,unit,pack,count,price,cost
    100 mm tile,m,roll,1,1800.00,1800.00
    100 mm tile,m,coil,2,190.00,380.00
    end cap,,each,2,3.25,6.50
    {incomplete_row}
    """
  formulas = "{laterals.rules}\n  material {trouble}"
  expect Job { ..laterals, rules: formulas }.quote_csv() == CommandResult { exit_code: 1, stdout }
}

test "with --csv, a job that has no prices doesn't look like one that needs nothing"
    with scenarios {
  stdout = "material,unit,pack,count,price,cost\n{incomplete_row}"
  expect Job { ..laterals, prices: no_packs }.quote_csv() == CommandResult { exit_code: 1, stdout }
}

test "--csv says that it's short if no size qualifies for a pipe" with scenarios {
  stdout = """
    material,unit,pack,count,price,cost
    100 mm tile,m,coil,2,190.00,380.00
    INCOMPLETE (run without --csv to see why),,,,,#N/A

    """
  expect overloaded.quote_csv() == CommandResult { exit_code: 1, stdout }
}
