// Reads a CSV file that a person keeps, and says what's wrong with it in their terms.

import csv
import time
import unicode
import ./money { Hundredths, Money, Percent, Price, Rise }
import ./wholesaler { Count }

// Each problem is a line for the user, which starts with the file's name.
pub data BadSheet { problems: List<Text> }

pub data BadRow { message: Text }

// What's wrong with each bad line of a file, by its number.
pub type Mistakes = Map<Int, Text>

pub data Layout { file: Str, required: [Text], optional: [Text] }

// Only has the cells that aren't blank.
pub type Row { pub readonly line: Int, cells: Map<Text, Text> }

// Any file may have this column, which is never read.
const note_column = "note"

// Goes on after a bad row, so that one run reports all of a file's problems.
pub fn Layout.each_row(self, text: Str, handle: fn(Row) fails BadRow) {
  @refuse_any(@find_mistakes(text, handle))
}

// The first half of `each_row`, for a caller that finds more mistakes once all rows are read. It
// only fails for a bad header.
pub fn Layout.find_mistakes(self, text: Str, handle: fn(Row) fails BadRow) -> Mistakes {
  var mistakes = Mistakes()
  {
    var reader = csv.named_reader(text, ',')
    reader.rename_columns(name => unicode.trim(name).lower_ascii())
    @check_columns(reader.names)
    while reader.next() {
      row = Row.new(reader.line, reader.names, reader.row)
      if row.cells.is_empty() { continue }
      handle(row) catch bad { mistakes[row.line] = bad.message }
    }
  } catch csv.ParseError(e) {
    mistakes[e.line] = "{e.kind.message()}"
  }

  mistakes
}

// Lists the mistakes in the file's order.
pub fn Layout.refuse_any(self, mistakes: Mistakes) {
  claim fails == not mistakes.is_empty()

  if mistakes.is_empty() { return }
  fail BadSheet {
    problems: mistakes.keys().sorted().map(line => "{@file}: line {line}: {mistakes[line]}"),
  }
}

// An unknown column is refused, since a misspelled minimum or date would otherwise widen a deal.
fn Layout.check_columns(self, names: [Text]) {
  var problems = List<Text>()
  for column in @required {
    if not names.has(column) { problems.push("{@file}: the column \"{column}\" is missing") }
  }

  known = @required + @optional + [note_column]
  for name in names {
    if not known.has(name) {
      problems.push("{@file}: the column \"{name}\" isn't one of {known.join(", ")}")
    }
  }

  if not problems.is_empty() { fail BadSheet { problems } }
}

fn Row.new(line: Int, names: [Text], values: [Text]) -> Row {
  var cells = Map<Text, Text>()
  for at, name in names {
    value = unicode.trim(values[at])
    if name != note_column and not value.is_empty() { cells[name] = value }
  }

  Row { line, cells }
}

pub fn Row.get(self, column: Str) -> Str? { try @cells.get(column) }

pub fn Row.text(self, column: Str) -> Str {
  @get(column) else fail BadRow { message: "{column} is blank" }
}

// Returns whichever of the columns is filled in, if any is.
pub fn Row.choice(self, columns: [Str]) -> Text? {
  match columns.filter(column => @cells.has(column)) {
    [] => none
    [column] => column
    [first, second, ..] => fail BadRow { message: "fill in {first} or {second}, but not both" }
  }
}

pub fn Row.required_choice(self, columns: [Str]) -> Text {
  @choice(columns) else fail BadRow { message: "fill in {columns.join(" or ")}" }
}

// A failure that quotes the cell, as in: cost "abc" isn't an amount.
pub fn Row.refusal(self, column: Str, reason: Str) -> BadRow {
  BadRow { message: "{column} \"{@get(column) else ""}\" {reason}" }
}

pub fn Row.count(self, column: Str) -> Count {
  if @text(column).to_int() is some(number) and Count.of(number) is some(count) { return count }
  fail @refusal(column, "isn't a whole number of 1 or more")
}

pub fn Row.amount(self, column: Str) -> Price {
  amount = Money.read(@text(column))
    else fail @refusal(column, "isn't an amount in whole cents, such as 12.50")
  Price.of(amount) else fail @refusal(column, "has to be from 0.00 to 999999999999.99")
}

pub fn Row.positive_amount(self, column: Str) -> Price {
  amount = @amount(column)
  if amount == 0 { fail @refusal(column, "has to be more than 0.00") }
  amount
}

fn Row.hundredths(self, column: Str) -> Hundredths {
  Hundredths.read(@text(column).trim_suffix("%"))
    else fail @refusal(column, "isn't a percentage with at most two decimals, such as 12.5")
}

pub fn Row.percent(self, column: Str) -> Percent {
  Percent.of(@hundredths(column)) else fail @refusal(column, "has to be above 0 and below 100")
}

pub fn Row.rise(self, column: Str) -> Rise {
  Rise.of(@hundredths(column)) else fail @refusal(column, "has to be above -100")
}

pub fn Row.day(self, column: Str) -> time.DayNumber? {
  date =
    time.Date.parse(try @get(column)) else fail @refusal(column, "isn't a date such as 2027-01-31")
  date.day_number()
}
