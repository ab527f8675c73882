const layout = Layout { file: "a.csv", required: ["name"], optional: ["size"] }

fn names_in(text: Str) -> List<Text> {
  var names = List<Text>()
  layout.each_row(text, row => names.push(row.text("name")))
  names
}

fn problems_in(text: Str) -> List<Text> {
  _ = names_in(text) catch bad { return bad.problems }
  []
}

fn cell(value: Str) -> Row { Row.new(2, ["x"], [value]) }

test "a spreadsheet's byte-order mark, capitals, spaces, notes and empty rows are accepted" {
  expect names_in("\u{feff}Note, Name \r\nhi, Ann \r\n,\r\na heading,\r\n,\"Bo, Jr\"\r\n")
    == ["Ann", "Bo, Jr"]
}

test "no-break spaces are ignored like any others" {
  expect names_in("\u{a0}name\u{a0}\n\u{a0}Ann\u{a0}Lee\u{a0}\n\u{a0}\n") == ["Ann\u{a0}Lee"]
}

test "missing and unknown columns are refused" {
  expect problems_in("nam,size\n") == [
    `a.csv: the column "name" is missing`,
    `a.csv: the column "nam" isn't one of name, size, note`,
  ]
  expect problems_in("") == [`a.csv: the column "name" is missing`]
  expect problems_in("name,Name\na,b\n") == ["a.csv: line 1: two columns have the same name"]
}

test "every bad row is reported with its line, up to one that isn't CSV" {
  expect problems_in("name,size\n,1\n\n\"two\nlines\",2\n,3\nx\n,4\n") == [
    "a.csv: line 2: name is blank",
    "a.csv: line 6: name is blank",
    "a.csv: line 7: a row has a different number of cells than the header",
  ]
}

test "an amount is never rounded or guessed at" {
  expect cell(each("12.5", "12.50")).amount("x") == 12.50
  expect cell("0").amount("x") == 0
  expect cell(each("12.505", "-1", "$5", "1,200", "1000000000000", "")).amount("x") fails BadRow {
    ..,
  }

  expect cell("0.00").positive_amount("x") fails BadRow {
    message: `x "0.00" has to be more than 0.00`,
  }
}

test "percentages, counts and dates" {
  expect cell(each("12.5", "12.50%")).percent("x") == 12.5
  expect cell(each("0", "100", "-5", "1.125", "%")).percent("x") fails BadRow { .. }
  expect cell("12").count("x") == 12
  expect cell(each("0", "1.5", "99999999999999999999")).count("x") fails BadRow { .. }
  expect cell("1970-01-02").day("x") == 1
  expect cell("").day("x") is none
  expect cell(each("2027-02-29", "1/2/2027")).day("x") fails BadRow { .. }
}

test "a choice of columns" {
  row = Row.new(2, ["a", "b", "c"], ["1", "", "3"])
  expect row.required_choice(["b", "c"]) == "c"
  expect row.required_choice(["b", "d"]) fails BadRow { message: "fill in b or d" }
  expect row.choice(["a", "b", "c"]) fails BadRow { message: "fill in a or c, but not both" }
}
