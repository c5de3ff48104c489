import ./helpers { bill_of, header, total }

test "a bill's total is its costs in the reporting currency" {
  bill = parse(header + "web,compute,us,10,100,USD,1\nweb,compute,eu,10,200,EUR,1.1\n")
  expect bill.tallies.size == 2 and total(bill) == 320_00
}

test "rows with the same labels are added up before they're rounded" {
  bill = parse(header + "web,dns,us,1,0.004,USD,1\n".repeat(99) + " web ,dns,us,1,0.004,usd,1\n")
  expect bill.tallies.size == 1 and total(bill) == 40
}

test "a label is trimmed of the no-break spaces that a spreadsheet can leave" {
  bill = parse(header + "web,dns,us,1,1,USD,1\n\u{a0}web\u{a0},dns,us,1,1,USD,1\n")
  expect bill.tallies.keys().map(labels => labels.team) == ["web"]
}

test "a credit is a charge of its own" {
  bill = parse(header + "web,compute,us,10,100,USD,1\nweb,compute,us,-3,-30,USD,1\n")
  expect bill.tallies.keys().map(labels => labels.is_credit) == [false, true]
  expect bill.tallies.values()[1].usage == money.parse("3") and total(bill) == 70_00
}

test "rows with blank or zero usage make a flat charge, and flat credits make another" {
  bill = bill_of("10,1,USD,1 ,20,USD,1 0,300,USD,1 10,-4000,USD,1 ,-50000,USD,1 0.0,-600000,USD,1")
  expect bill.tallies.map((labels, tally) => (labels.is_credit, labels.is_flat, tally.cost)) == [
    (false, false, money.parse("1")),
    (false, true, money.parse("320")),
    (true, false, money.parse("4000")),
    (true, true, money.parse("650000")),
  ]
}

test "a spreadsheet's export is read" {
  bill = parse(
    "\u{feff}Cost,Exchange Rate,Item,Team,Service,Region,Usage,Currency,Account\r\n"
      + "5,1,plan,\"R, D\",support,,,USD,77\r\n,,,,,,,,\r\n"
  )
  expect bill.has_items and total(bill) == 5_00
  expect bill.tallies.keys().map(labels => labels.team) == ["R, D"]
}

test "rows that differ in any one label, if only by its case, are different charges" {
  rows = ["a,b,c,d,USD", "A,b,c,d,USD", "a,B,c,d,USD", "a,b,C,d,USD", "a,b,c,D,USD", "a,b,c,d,eur"]
  bill = parse(
    "team,service,region,item,currency,usage,cost,exchange_rate\n"
      + rows.map(row => "{row},1,1,1\n").join("")
  )
  expect bill.tallies.keys()
      .map(it => [it.team, it.service, it.region, it.item, it.currency].join(","))
    == rows.map(row => row.replace("eur", "EUR"))
}

test "a blank line or a row with blank labels doesn't end the bill" {
  bill = parse(header + "a,b,c,1,1,USD,1\n,,,,,,\n\n,,,,20,,1\na,b,c,1,300,USD,1")
  expect bill.tallies.size == 2 and total(bill) == 321_00
}

test "a month can have no charges" { expect total(parse(header)) == 0 }

fn refusal(text: Str) -> Text {
  _ = parse(text) catch e { return "{e.line}: {e.reason}" }
  "accepted"
}

test "a mistake is reported with its line" {
  good = header + "a,b,c,1,1,USD,1\n"
  expect refusal("") == "1: there's no column named team"
  expect refusal("team,service,region,usage,cost\n") == "1: there's no column named currency"
  expect refusal(good + "a,b,c,1,,USD,1") == "3: cost should be a number such as 1234.56"
  expect refusal(good + "a,b,c,1,1,EUR,") == "3: exchange_rate should be a number such as 1234.56"
  expect refusal(good + "a,b,c,1,1,EUR,0") == "3: exchange_rate has to be above 0"
  expect refusal(good + "a,b,c,-1,1,USD,1") == "3: usage is negative, but cost is positive"
  expect refusal(good + "a,b,c,1e30,1,USD,1") == "3: usage is too large"
  expect refusal(good + "a,b,c,1,1e15,USD,1") == "3: the amounts are too large"
  expect refusal(good + "a,b,c,1,1e14,USD,1\n".repeat(2)) == "4: the amounts are too large"
  expect refusal(good + "a,b,c,1,1,EUR,-1") == "3: exchange_rate has to be above 0"
  expect refusal(good + "a,b,c,1,1,000,USD,1").starts_with("3: ")
}

test "a row that's cut short isn't taken for a flat one, and a repeated column isn't guessed at" {
  expect refusal("team,service,region,cost,currency,exchange_rate,usage\na,b,c,1,USD,1")
    .starts_with("2: ")
  expect refusal("Cost," + header + "5,a,b,c,1,1,USD,1").starts_with("1: ")
}

test "columns that aren't used may have the same name" {
  others = each("user:Name,user:name,", "tag,tag,", " , ,")
  expect total(parse(others + header + "x,y,a,b,c,1,5,USD,1")) == 5_00
}

// Each is the name of a column that's used, and its cell.
const one_row: List<(Text, Text)> = [
  ("team", "a"),
  ("service", "b"),
  ("region", "c"),
  ("item", "d"),
  ("usage", "2"),
  ("cost", "3"),
  ("currency", "EUR"),
  ("exchange_rate", "5"),
]

fn csv_with(columns: [(Text, Text)]) -> Text {
  columns.map(column => column.0).join(",") + "\n" + columns.map(column => column.1).join(",")
}

table Unused  | heading: Str {
  tag         | "tag"
  capitalized | "Tag"
  blank       | ""
  space       | " "
  longer      | "cost center"
  quoted      | "\"item, old\""
}

test "other columns change nothing, wherever they are, but a used one can't be repeated" (
  others: List<(u8, Unused)>,
) {
  var columns = copy one_row
  for (at, other) in others {
    columns.insert(Int(at) % (columns.size + 1), (other.heading, "9"))
  }

  expect parse(csv_with(columns)) == parse(csv_with(one_row))

  for (name, _) in one_row {
    expect refusal(csv_with(columns + [(name.upper_ascii(), "9")])).starts_with("1: ")
  }
}

test "an item column with a no-break space in its name isn't taken for some other column" {
  expect refusal("item\u{a0}," + header + "gpu,a,b,c,,900,USD,1\ndisk,a,b,c,,10,USD,1")
    == "1: the name of the item column has an unusual space beside it, such as a no-break one"
}

test "whatever space is beside a used column's name, the column is read or the bill is refused" {
  spaces = List
    .filled_by(0x3001, code => Char.of(u32(code)))
    .filter_map(each => each)
    .filter(each => each.is_space())
  at = each(0..one_row.size)
  for space in spaces {
    for heading in ["{space}{one_row[at].0}", "{one_row[at].0}{space}"] {
      var columns = copy one_row
      columns[at].0 = "\"{heading}\""
      if space is ' ' | '\t' or refusal(csv_with(columns)) == "accepted" {
        expect parse(csv_with(columns)) == parse(csv_with(one_row))
      } else {
        expect refusal(csv_with(columns)).contains(one_row[at].0)
      }
    }
  }
}

test "a damaged bill is read or refused, and never panics" (position: u8, new_byte: u8?) {
  var bytes = copy "{header}web,compute,eu,1e3,-20.5,EUR,1.1\n".bytes
  at = Int(position) % bytes.size
  if new_byte is some(byte) { bytes[at] = byte } else { bytes.truncate(at) }
  _ = refusal(bytes.utf8_lossy())
}

// Returns every letter that has another case, and some that are written as two characters.
fn letters_with_case() -> List<Text> {
  letters = List
    .filled_by(0x1f000, code => Char.of(u32(code)))
    .filter_map(each => each)
    .filter(each => unicode.is_upper(each) or unicode.is_lower(each))
  letters.map(each => "{each}") + ["ss", "c\u{30c}", "C\u{30c}", "i\u{307}"]
}

test "two spellings are one currency just if they'd be one name for --owner" {
  spellings = letters_with_case().map(letter => "z{letter}")
  bill = parse(header + spellings.map(spelling => "a,b,c,1,1,{spelling},1\n").join(""))
  var wanted = Map<Text, Int>()
  for spelling in spellings { wanted.increment(unicode.name_key(spelling)) }
  expect bill.tallies.map((labels, tally) => (unicode.name_key(labels.currency), i128(tally.cost)))
    == wanted.map((key, count) => (key, money.parse("{count}")))
}
