// Rounds precise figures to whole amounts, in such a way that a column still adds up.
import ./projection { precision }
import ./triangle { max_amount }

// What to round to, as an Amount. It's 100,000 for the nearest thousand in a triangle with cents.
pub type Unit = Int where 1 <= it <= max_amount

// The nearest multiple of `unit`, as an amount. A half goes up.
pub fn nearest(figure: i128, unit: Unit = 1) -> Int {
  claim -unit * precision < 2 * (result * precision - figure) <= unit * precision
  claim result.floor_mod(unit) == 0

  round_down(figure + i128(unit) * (precision / 2), unit)
}

fn round_down(figure: i128, unit: Unit) -> Int {
  claim 0 <= figure - result * precision < unit * precision
  claim result.floor_mod(unit) == 0

  whole = Int(figure.floor_div(precision))
  whole - whole.floor_mod(unit)
}

// Rounds each figure down, and then rounds up those that lost the most until the total is right.
// This is the largest remainder method.
pub fn round_together(figures: [i128], unit: Unit = 1) -> List<Int> {
  claim result.size == figures.size
  claim every amount in result { amount.floor_mod(unit) == 0 }
  claim -unit * precision < 2 * (result.sum() * precision - figures.sum()) <= unit * precision

  // No figure is moved by a whole unit to make the total come out.
  claim every i in 0..figures.size {
    -unit * precision < figures[i] - result[i] * precision < unit * precision
  }

  // A year with nothing left to pay never picks up another year's remainder.
  claim every i in 0..figures.size {
    if figures[i] == 0 { result[i] == 0 }
  }

  var rounded = figures.map(figure => round_down(figure, unit))
  var losses = List.filled_by(figures.size, i => figures[i] - i128(rounded[i]) * precision)
  while 2 * losses.sum() >= i128(unit) * precision {
    neediest = position_of_largest(losses)
    rounded[neediest] += unit
    losses[neediest] -= i128(unit) * precision
  }

  rounded
}

// Of several that tie, this gives the first.
fn position_of_largest(losses: [i128]) -> Size {
  require losses.sum() > 0
  claim result < losses.size and losses[result] > 0

  var best: Size = 0
  for i, loss in losses {
    invariant best < losses.size and (losses[best] > 0 or losses[..i].sum() <= 0)

    if loss > losses[best] { best = i }
  }

  best
}
