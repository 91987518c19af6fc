// Which materials are added together, and how they are listed.
import server/scenarios { CommandResult }
import ../main { Job, one_main }

const socked = Job {
  rules: """
    kind lateral
      input length
      input sock as text = ""
      material "\{sock} tile" in m = length

    kind main
      input length
      material "tile " in m = length

    show length
    """,
  plan: """
    pipe,kind,into,length,sock
    L1,lateral,M1,40,
    L2,lateral,M1,50,socked
    M1,main,,30,
    """,
  prices: """
    material,unit,pack,holds,price
    tile,m,coil,75,190
    socked tile,m,coil,75,240
    """,
}

test "labels that differ only by spaces at their ends are one material" with scenarios {
  expect socked.report() == CommandResult {
    stdout: """
      PIPES
      pipe  kind     into      length
      L1    lateral  M1            40
      L2    lateral  M1            50
      M1    main     (outlet)      30

      MATERIALS
      socked tile  50  m
      tile         70  m

      3 pipes. Checks: 0 passed, 0 failed.

      """,
  }

  quoted = socked.quote()
  expect quoted.exit_code == 0
  expect quoted.stdout.contains("\ntile: need 70 m, spare 5 m\n  1 x coil at 190.00 = 190.00\n")
}

test "--csv has one row for labels that differ only by spaces at their ends" with scenarios {
  stdout = """
    material,unit,pack,count,price,cost
    socked tile,m,coil,1,240.00,240.00
    tile,m,coil,1,190.00,190.00

    """
  expect socked.quote_csv() == CommandResult { stdout }
}

test "`like` doesn't double a material over a space" with scenarios {
  formulas = """
    kind buried
      input length
      x1 = 150
      size = max(x1,100)
      material "flag, 1,000 series" = max(0, 100) # not 1,000
      material "tile" in m = length
      material "\{size} mm cap" = 1
    kind main like buried
      material "tile " in m = max(0,1000)
      material "\{ size } mm cap" = max(1,2)
    show size

    """
  stdout = """
    PIPES
    pipe  kind  into      size
    M1    main  (outlet)   150

    MATERIALS
    flag, 1,000 series   100
    tile                1000  m
    150 mm cap             2

    1 pipe. Checks: 0 passed, 0 failed.

    """
  expect Job { rules: formulas, plan: one_main }.report() == CommandResult { stdout }
}

test "a material's labels are listed by their figures, and then by their words" with scenarios {
  job = Job {
    rules: """
      kind main
        input size
        input wall as text
        material "\{wall} \{size} mm tile" in m = 10
        material "cap" = 1
      show size
      """,
    plan: """
      pipe,kind,into,size,wall
      M1,main,,100,solid
      M2,main,M1,100,perforated
      M3,main,M2,75,solid
      """,
  }

  stdout = """
    PIPES
    pipe  kind  into      size
    M1    main  (outlet)   100
    M2    main  M1         100
    M3    main  M2          75

    MATERIALS
    solid 75 mm tile        10  m
    perforated 100 mm tile  10  m
    solid 100 mm tile       10  m
    cap                      3

    3 pipes. Checks: 0 passed, 0 failed.

    """
  expect job.report() == CommandResult { stdout }
}
