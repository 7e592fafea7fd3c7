// The open paste's titles, which may be all that gives the unit of its figures.
import ./board

pub view Titles() {
  if not board.titles.is_empty() {
    <div class="titles">
      for at, title in board.titles key at { <p>{title}</p> }
    </div>
  }
}
