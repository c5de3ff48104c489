// Reads one month's bill from CSV, and adds up the rows that have the same labels.
import csv
import unicode
import ./money { Converted, Fixed }

// What identifies a charge from one month to the next. Credits are kept apart from what they're
// set against, so that one can't hide a rise or distort a price. Flat rows, which have no usage,
// are kept apart from metered ones, since their cost would otherwise count toward a unit price.
pub data Labels {
  team: Text,
  service: Text,
  region: Text,
  item: Text,
  currency: Text,
  is_credit: Bool,
  is_flat: Bool,
}

// What the rows of one charge come to in one month. `cost` is in the charge's own currency. Vendors
// differ on the sign of a credit's usage, so only `converted` is negative for a credit.
pub data Tally { usage: Magnitude = 0, cost: Magnitude = 0, converted: Converted = 0 }

pub type Magnitude = Fixed where it >= 0

pub type Bill {
  pub readonly tallies: Map<Labels, Tally>,
  pub readonly has_items: Bool,
  // Each way that a currency is spelled in the file, and the name that its charges have.
  pub readonly spellings: Map<Text, Text> = Map(),
}
  // A flat charge has no usage, and a metered one always has some.
  claim every labels, tally in @tallies { labels.is_flat == (tally.usage == 0) }

  // Costs and credits never cancel inside a charge.
  claim every labels, tally in @tallies {
    (if labels.is_credit { tally.converted <= 0 } else { tally.converted >= 0 })
      and (tally.converted == 0) == (tally.cost == 0)
  }

// A charge that isn't in the bill comes to nothing.
pub spec fn Bill.tally(self, labels: Labels) -> Tally { @tallies.get(labels) else Tally {} }

pub spec fn Bill.total(self) -> Int {
  @tallies.entry_list().sum(entry => money.nearest_cent(entry.value.converted))
}

// One line of a bill, with its numbers signed as they were written.
type Row { labels: Labels, usage: Fixed, cost: Fixed, rate: Fixed }
  claim @labels.is_flat == (@usage == 0)
  claim @labels.is_credit == (@cost < 0 or @usage < 0)
  claim @rate > 0 and not (@usage < 0 and @cost > 0)

pub data Unreadable { line: Size, reason: Text }

const used_columns: List<Text> = [
  "team", "service", "region", "item", "usage", "cost", "currency", "exchange_rate",
]

// Two spellings get one name just if they differ only in case. That's in capitals, unless those
// would be some other currency's, as the capital of ı is.
pub fn currency_name(spelling: Str) -> Text {
  key = unicode.name_key(spelling)
  capitals = unicode.upper(key)
  if unicode.name_key(capitals) == key { capitals } else { key.upper_ascii() }
}

pub fn parse(text: Str) -> Bill {
  read_rows(text, currency_name) catch csv.ParseError(e) {
    fail Unreadable { line: e.line, reason: "{e.kind.message()}" }
  }
}

// Only old_review.stet needs this, to name the currencies in another way. Other code calls `parse`.
pub fn read_rows(text: Str, name_currency: fn(Str) -> Text) -> Bill {
  var sheet = open_sheet(text)
  var bill = Bill { tallies: Map(), has_items: sheet.columns.has("item") }
  while sheet.next_row() {
    // Spreadsheets often leave rows of bare commas at the end.
    if sheet.reader.row.all(cell => cell.is_blank()) { continue }
    spelling = cell(sheet, "currency")
    row = read_row(sheet, bill.spellings.get_or_insert_by(spelling, () => name_currency(spelling)))
    bill.add(row) catch money.NumberError(_) { fail sheet.error("the amounts are too large") }
  }

  bill
}

// A CSV file at one of its rows. `csv.named_reader` won't do, since it refuses any repeated name,
// even of a column that isn't used.
type Sheet { reader: csv.Reader, columns: List<Text> }

fn open_sheet(text: Str) -> Sheet {
  var reader = csv.reader(text, ',')
  headings: List<Text> = if reader.next() { reader.row } else { [] }
  sheet = Sheet { reader, columns: headings.map(heading => column_name(heading)) }
  for name in used_columns {
    count = sheet.columns.count(column => column == name)
    if count > 1 { fail sheet.error("two columns are named {name}") }
    if count > 0 { continue }

    // This isn't read as the column, since a review may have been saved while it was ignored, and
    // would then settle other amounts.
    if headings.any(heading => column_name(unicode.trim(heading)) == name) {
      fail sheet.error(
        "the name of the {name} column has an unusual space beside it, such as a no-break one"
      )
    }

    if name != "item" { fail sheet.error("there's no column named {name}") }
  }

  sheet
}

fn column_name(heading: Str) -> Text { heading.trim().lower_ascii().replace(" ", "_") }

// Returns false after the last row.
fn Sheet.next_row(edit self) -> Bool {
  if not @reader.next() { return false }
  if @reader.row.size != @columns.size {
    fail @error("a row has a different number of cells than the header")
  }

  true
}

fn Sheet.error(self, reason: Str) -> Unreadable { Unreadable { line: @reader.line, reason } }

fn read_row(sheet: Sheet, currency: Str) -> Row {
  // A row is flat just if its usage is blank or zero, and each number is from its own column.
  claim if succeeds {
    result.labels.is_flat == (cell(sheet, "usage").is_empty() or number(sheet, "usage") == 0)
      and (result.labels.is_flat or result.usage == number(sheet, "usage"))
      and result.cost == number(sheet, "cost")
      and result.rate == number(sheet, "exchange_rate")
  }

  usage = if cell(sheet, "usage").is_empty() { 0 } else { number(sheet, "usage") }
  cost = number(sheet, "cost")
  rate = number(sheet, "exchange_rate")
  if rate <= 0 { fail sheet.error("exchange_rate has to be above 0") }
  if usage < 0 and cost > 0 { fail sheet.error("usage is negative, but cost is positive") }

  labels = Labels {
    team: cell(sheet, "team"),
    service: cell(sheet, "service"),
    region: cell(sheet, "region"),
    item: cell(sheet, "item"),
    currency,
    is_credit: cost < 0 or usage < 0,
    is_flat: usage == 0,
  }

  Row { labels, usage, cost, rate }
}

fn Bill.add(edit self, row: Row) {
  // The whole row goes into the charge that has its labels, and no other charge changes.
  claim if succeeds {
    was = (old self).tally(row.labels)
    @tallies.get(row.labels) is some(now)
      and now.usage == was.usage + max(row.usage, -row.usage)
      and now.cost == was.cost + max(row.cost, -row.cost)
      and now.converted == was.converted + row.cost * row.rate
  }

  claim every other: Labels {
    other == row.labels or @tallies.get(other) == (old @tallies).get(other)
  }

  if edit @tallies.get(row.labels) is some(tally) {
    tally = tally.plus(row)
  } else {
    @tallies[row.labels] = Tally {}.plus(row)
  }
}

fn Tally.plus(self, row: Row) -> Tally {
  Tally {
    usage: money.add(@usage, row.usage.abs()),
    cost: money.add(@cost, row.cost.abs()),
    converted: money.add(@converted, money.convert(row.cost, row.rate)),
  }
}

// Only the item column can be missing, and then its cells count as blank.
fn cell(sheet: Sheet, column: Str) -> Str {
  at = sheet.columns.find(column) else return ""
  unicode.trim(sheet.reader.row[at])
}

fn number(sheet: Sheet, column: Str) -> Fixed {
  money.parse(cell(sheet, column)) catch e {
    reason = match e {
      :not_a_number => "{column} should be a number such as 1234.56"
      :too_large => "{column} is too large"
    }

    fail sheet.error(reason)
  }
}
