// The panel beside the triangle, which explains the current step.
import ./board
import ./cell_step { CellStep }
import ./factor_step { FactorStep }
import ./premium_choice { StoppedEstimate }
import ./reserve_step { ReserveStep }
import ./tail_choice { StoppedTail }
import ./wording

pub view Explainer() {
  <section
    id="explainer"
    class="panel screen-only"
    class.measuring={board.step is :records | :factor(_)}
    aria-label="This step"
    tabindex="-1"
  >
    if board.analysis.outcome is :cannot_estimate(year, obstacle) {
      <StoppedEstimate key={year} year={year} obstacle={obstacle}/>
    }
    if board.analysis.outcome is :tail_too_large(year) { <StoppedTail year={year}/> }
    match board.step {
      :records => <Introduction/>
      :factor(age) => <FactorStep key={age} age={age}/>
      :cell(year, age) => if board.analysis.outlooks().get(year) is some(outlook) {
        <CellStep year={year} age={age} outlook={outlook}/>
      }
      :reserve => if board.rounded is some(reserve) { <ReserveStep total={reserve.total}/> }
    }
  </section>
}

view Introduction() {
  live years = board.triangle.years
  live last_age = wording.last_age(board.triangle)

  <hgroup>
    <p class="eyebrow">"The question"</p>
    <h2>"How much is still to pay?"</h2>
  </hgroup>
  <p>
    "Each row follows one year's claims as they age. So far they've cost "
    <strong id="paid">{board.style.full(@years.sum(year => year.latest))}</strong>
    ". The empty cells are the future. The chain ladder method fills them in by supposing that young years will grow as the older ones did."
  </p>
  <ol>
    <li><b>"Measure"</b> " how much payments grew from each age to the next."</li>
    <li><b>"Project"</b> " each year to {@last_age}, a cell at a time."</li>
    <li><b>"Question it."</b> " Leave an unusual year out of a factor, and see what changes."</li>
  </ol>
  <button on.click={board.next()}>"Measure the first factor"</button>
  <p class="note">
    "You can also pick any factor or empty cell"
    <span class="wide-only">", or step with the arrow keys"</span> "."
  </p>
}
