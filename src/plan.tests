import ./samples { refusal_of, unclosed }

const kinds = """
  kind base
    input length
    fall = grade * length
  kind main like base
    input grade = 0.001
  kind lateral like base
    input soil as text = "clay"
    grade = 0.002
  """

fn refusal(text: Str) -> Text { refusal_of(() => read(text, rules.read(kinds))) }

fn row_refusal(rows: Str) -> Text { refusal("pipe,kind,into,length,grade\n{rows}") }

fn given(pipe: Pipe) -> Text {
  pipe.given.map(cell => cell.map(it => it.written()) else "-").join(" ")
}

test "a spreadsheet's export is read, with its rows in any order" {
  text = "\u{feff}pipe, kind ,into,length,soil,# remark,\r\n"
    + "L 1,lateral, M ,80.5,\"silt, wet\",\"one, line\",\r\n,,,,,,\r\nM,main,,2E2,,,\r\n"
  plan = read(text, rules.read(kinds))
  expect plan.pipes.map(pipe => given(pipe)) == [`80.5 - "silt, wet" -`, "200 - -"]
  expect plan.tree.below == [1, none] and plan.find_pipe("M") == 1 and plan.pipes[1].line == 4
}

test "the pipes have to drain to one outlet" {
  expect refusal("") == "1: the plan has no pipes" and row_refusal("") == refusal("")
  expect row_refusal("A,main,B,1,") == "2: A drains into B, which isn't in the plan"
  expect row_refusal("A,main,,1,\nB,main,,1,")
    == "3: A and B both have a blank `into`, but a field has one outlet"
  expect row_refusal("A,main,,1,\nB,main,C,1,\nC,main,B,1,")
    == "3: the water never reaches the outlet: B -> C -> B"
  expect row_refusal("A,main,,1,\nB,main,A,1,\nB,main,A,1,") == "4: B is already on line 3"
}

test "no cell is guessed at or ignored" {
  expect row_refusal("A,main,,,") == "2: A needs a value for length"
  expect row_refusal("A,main,,12O,")
    .starts_with(`2: the length of A is "12O", which isn't a number`)
  expect row_refusal("A,lateral,,1,2")
    == "2: A gives grade, which isn't an input of the kind lateral"
  expect row_refusal("A,main,,1,200,") == "2: this row has 6 cells, but the heading has 5"
  expect refusal("pipe,kind,into,length,\nA,main,,1,200") == "2: column 5 has no heading"
  expect refusal("pipe,kind,into,grde").starts_with("1: no kind of pipe has an input called grde")
  expect refusal("pipe,kind,into,grade,grade") == "1: there are two columns called grade"
}

test "the first bad row is reported, before the pipes are joined" {
  expect row_refusal("A,main,Z,1,\nA,main,,1,\nB,mian,A,1,") == "3: A is already on line 2"
  expect row_refusal("A,main,Z,1,\nA,base,,1,\nB,mian,A,1,").starts_with("3: A can't be of this")
}

test "capitals count in a name" {
  expect row_refusal("A,main,,1,\na,main,A,1,") == "accepted"
  expect row_refusal("A,main,,1,\nB,main,a,1,") == "3: B drains into a, which isn't in the plan"
  expect row_refusal("A,Main,,1,") == "2: the rules have no kind called Main"
}

test "other mistakes" {
  expect refusal("pipe,kind") == "1: the heading has no column called into"
  expect row_refusal(",main,,1,") == "2: this pipe has no name"
  expect row_refusal("A,,,1,") == "2: A has no kind"
  expect row_refusal("A,mian,,1,") == "2: the rules have no kind called mian"
  expect row_refusal("A,base,,1,") == "2: A can't be of this kind, as the kind base has no grade"
  expect row_refusal("\"A\nB\",main,,1,") == "2: {unclosed}"
  expect row_refusal("\"A\tB\",main,,1,") == "2: there's a control character under pipe"
  expect row_refusal("\"A,main,,1,") == "2: {unclosed}"
}

test "ditto marks in the remarks don't swallow a pipe" {
  expect refusal("pipe,kind,into,length,#\nA,main,,1,wet\nB,main,A,1,\"\nC,main,A,1,\"\n")
    == "3: {unclosed}"
}

test "even a harmless remark has to be on one line" {
  expect refusal("pipe,kind,into,length,#\nA,main,,1,\"wet{each("\n", "\r\n", "\r")}in spring\"")
    == "2: {unclosed}"
}

test "a no-break space doesn't make another soil or another pipe" {
  plan = read("pipe,kind,into,length,soil\nA,lateral,,1,clay\u{a0}", rules.read(kinds))
  expect given(plan.pipes[0]) == `1 - "clay" -`
  expect row_refusal("A,main,,1,\nB,main,A,1,\nB\u{a0},main,A,1,") == "4: B is already on line 3"
  expect refusal("pipe,kind,into,length\u{a0}\nA,main,\u{a0},1\n\u{a0}") == "accepted"
}
