// The decisions as a bridge from the earlier bill's total to the later one's.
import ./money { Cents }
import ./review { Review, the_changes_balance }

// The running total before and after one change.
pub data Span { from: Cents, to: Cents }

// Returns a span for each step, and then one for the remainder.
pub fn spans(review: Review) -> List<Span> {
  claim result.size == review.steps.size + 1

  // The bridge starts at one bill, has no gaps, and lands on the other.
  claim result[0].from == review.bills.before and result[result.size - 1].to == review.bills.after
  claim every at in 1..result.size { result[at].from == result[at - 1].to }
  claim every at, step in review.steps { result[at].to - result[at].from == step.totals.change() }

  var spans = List<Span>(), level = review.bills.before
  for at, step in review.steps {
    invariant level
      == review.bills.before + review.steps[..at].sum(
        done => done.totals.usage + done.totals.price + done.totals.exchange
      )

    spans.push(Span { from: level, to: level + step.totals.change() })
    level += step.totals.change()
  }

  proof the_changes_balance(review)
  spans.push(Span { from: level, to: level + review.remainder.change() })
  spans
}
