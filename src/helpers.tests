// What the tests of several modules share.
import ./bill { Bill }
import ./money { Cents }

pub const header = "team,service,region,usage,cost,currency,exchange_rate\n"

pub fn total(bill: Bill) -> Cents {
  bill.tallies.values().sum(tally => i128(money.to_cents(tally.converted)))
}
