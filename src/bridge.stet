// The decisions as a bridge from the earlier bill's total to the later one's.
import ./charge { Totals }
import ./money { Cents }
import ./review { Decision, Review, the_changes_balance }

// The running total before and after one change.
pub data Span { from: Cents, to: Cents }

// What a row of the bridge stands for.
pub type Place = earlier_bill | step(Size) | unexplained | later_bill

// This and `latest_row` are all that know the order of the rows.
pub fn place_of(row: Size, step_count: Size) -> Place {
  if row == 0 { return :earlier_bill }
  if row <= step_count { return :step(row - 1) }
  if row == step_count + 1 { :unexplained } else { :later_bill }
}

// Returns the latest step's row, or the earlier bill's if there are no steps.
pub fn latest_row(step_count: Size) -> Size { step_count }

// A bill's row stays at its own total, and has the totals of all the charges.
pub data Row { place: Place, title: Text, span: Span, totals: Totals }

// Returns the rows, for the screen and for printing alike.
pub fn rows(review: Review) -> List<Row> {
  (changes, step_count) = (spans(review), review.steps.size)
  List.filled_by(step_count + 3, row => {
    place = place_of(row, step_count)
    (title, span, totals): (Text, Span, Totals) = match place {
      :earlier_bill => ("Earlier bill", staying_at(review.bills.before), review.bills)
      :step(at) => (review.steps[at].decision.group.title(), changes[at], review.steps[at].totals)
      :unexplained => ("Unexplained", changes[step_count], review.remainder)
      :later_bill => ("Later bill", staying_at(review.bills.after), review.bills)
    }

    Row { place, title, span, totals }
  })
}

// This is none unless the row is a step.
pub fn Row.decision(self, review: Review) -> read Decision? {
  :step(at) = @place else return none
  review.steps[at].decision
}

fn staying_at(total: Cents) -> Span { Span { from: total, to: total } }

// Returns a span for each step, and then one for the remainder.
pub fn spans(review: Review) -> List<Span> {
  claim result.size == review.steps.size + 1

  // The bridge starts at one bill, has no gaps, and lands on the other.
  claim result[0].from == review.bills.before and result[result.size - 1].to == review.bills.after
  claim every at in 1..result.size { result[at].from == result[at - 1].to }
  claim every at, step in review.steps { result[at].to - result[at].from == step.totals.change() }

  var spans = List<Span>(), level = review.bills.before
  for at, step in review.steps {
    invariant level
      == review.bills.before + review.steps[..at].sum(
        done => done.totals.usage + done.totals.price + done.totals.exchange
      )

    spans.push(Span { from: level, to: level + step.totals.change() })
    level += step.totals.change()
  }

  proof the_changes_balance(review)
  spans.push(Span { from: level, to: level + review.remainder.change() })
  spans
}
