// A bar for each past year's part in a projected figure.
import ./board
import ./drivers { Driver }

pub view DriverBars(parts: [Driver]) {
  live largest = parts.map(part => part.amount.abs()).max() else 1

  if not parts.is_empty() {
    <div>
      <h3>"Which past years drive it"</h3>
      <p class="note">"The part that rests on each year's own growth."</p>
    </div>
  }
  <ul class="drivers">
    for part in parts key part.origin {
      <li class.chosen={part.origin is :your_choice} class.negative={part.amount < 0}>
        <span>
          match part.origin {
            :past_year(year) => "{board.triangle.years[year].name} "
            :your_choice => "Your choice "
          }
        </span>
        <span><i style.width="{100.0 * F64(part.amount.abs()) / F64(@largest)}%"></i></span>
        <span class="amount">{board.style.full(part.amount)}</span>
      </li>
    }
  </ul>
}
