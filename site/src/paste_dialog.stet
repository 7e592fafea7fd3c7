// Takes the member's own triangle, and shows how it will be read before it's used.
import extra/data_table { Column }
import widgets/dialog
import ./board
import ./layout { Layout }
import ./reading { Reading }
import ./sources { Source }
import ./splitting
import ./tables
import ./wording

type Verdict = blank | readable(Reading) | refused(reason: Text)

// These outlast the dialog, so that closing it by mistake loses nothing.
pub var is_open = false
var title = ""
var text = ""

// The member's corrections of the guess, which last until the whole text is pasted over.
data Ticks { has_header: Bool? = none, has_years: Bool? = none, has_decimal_comma: Bool? = none }
var ticked = Ticks {}

// The draft as it was last filled in or used. While it's still that, it has nothing to lose.
var settled: Source? = none

// The triangle that was open when "Keep my decisions" was ticked, or none while it's unticked.
var keeping_from: Source? = none
live is_keeping = @keeping_from is not none

live guessed = layout.guess(splitting.split_cells(@text).rows)

live how = Layout {
  has_header: @ticked.has_header else @guessed.has_header,
  has_years: @ticked.has_years else @guessed.has_years,
  has_decimal_comma: @ticked.has_decimal_comma else @guessed.has_decimal_comma,
}

live verdict = judge(@text, @how)

live draft = Source {
  title: if @title.is_blank() { "Your triangle" } else { @title.trim() },
  text: @text,
  layout: @how,
}

fn judge(pasted: Str, chosen: Layout) -> Verdict {
  if pasted.is_blank() { return :blank }
  :readable(reading.read(pasted, chosen) catch unreadable { return :refused(unreadable.reason) })
}

// It starts from the member's own triangle if that's the one open, so that they can correct it.
pub fn open() {
  has_draft = not @text.is_blank() and @draft != @settled
  if not has_draft or @keeping_from != board.source { @keeping_from = none }
  if not has_draft and not board.source.is_example() { correct(board.source) }
  @is_open = true
}

pub fn correct(source: Source) {
  (@title, @text) = (source.title, source.text)
  @ticked = Ticks {
    has_header: correction(source.layout.has_header, @guessed.has_header),
    has_years: correction(source.layout.has_years, @guessed.has_years),
    has_decimal_comma: correction(source.layout.has_decimal_comma, @guessed.has_decimal_comma),
  }

  @settled = source
  keep_decisions(source == board.source)
  @is_open = true
}

fn correction(chosen: Bool, guess: Bool) -> Bool? {
  if chosen == guess { none } else { chosen }
}

fn keep_decisions(is_ticked: Bool) {
  @keeping_from = if is_ticked { board.source } else { none }
}

pub fn open_with(pasted: Str) {
  (@title, @text, @ticked) = ("", pasted, Ticks {})
  keep_decisions(false)
  @is_open = true
}

// The selection counts in the field's own text, whose line endings may differ from the draft's.
fn forget_ticks_if_replaced(shown: Str, selection: (Int, Int)?) {
  (from, to) = selection else return
  if shown[..from].is_blank() and shown[to..].is_blank() { @ticked = Ticks {} }
}

fn submit() {
  if @verdict is not :readable(_) { return }
  board.open(@draft, keeps_decisions: @is_keeping)
  @settled = @draft
  @is_open = false
}

pub view PasteDialog() {
  <dialog.Dialog class="paste" aria-labelledby="paste-title" on.close={@is_open = false}>
    <form on.submit={submit()}>
      <h2 id="paste-title">"Your own triangle"</h2>
      <label>
        "Cumulative payments"
        <textarea
          id="payments"
          autofocus
          wrap="off"
          spellcheck="false"
          placeholder="Year\t1\t2\t3\n2024\t120\t410\t690\n2025\t135\t455\n2026\t150"
          value={edit @text}
          on.paste={forget_ticks_if_replaced(value, event.selection)}
        ></textarea>
        <small>
          "Copy them from a spreadsheet, with a row for each claim year and a column for each age. They stay in this browser. For premiums, add a column headed “Premium”."
        </small>
      </label>
      if @verdict is not :blank { <LayoutChoices/> }
      match @verdict {
        :blank => {}
        :refused(reason) => <p class="alert danger" role="alert">{reason}</p>
        :readable(found) => <Preview found={found}/>
      }
      if board.has_decisions { <DecisionChoice/> }
      <label>"Name" <input placeholder="Your triangle" maxlength="80" value={edit @title}/></label>
      <footer>
        <button type="button" on.click={@is_open = false}>"Cancel"</button>
        <button class="primary" disabled={@verdict is not :readable(_)}>"Use this triangle"</button>
      </footer>
    </form>
  </dialog.Dialog>
}

view LayoutChoices() {
  <div class="row">
    <label>
      <input type="checkbox" checked={@how.has_header} on.change={@ticked.has_header = checked}/>
      "First row is ages"
    </label>
    <label>
      <input type="checkbox" checked={@how.has_years} on.change={@ticked.has_years = checked}/>
      "First column is claim years"
    </label>
    <label>
      <input
        type="checkbox"
        checked={@how.has_decimal_comma}
        on.change={@ticked.has_decimal_comma = checked}
      />
      "Written as 1.234,56"
    </label>
  </div>
}

view DecisionChoice() {
  <label>
    <input type="checkbox" checked={@is_keeping} on.change={keep_decisions(checked)}/>
    "Keep my decisions"
  </label>
  if @is_keeping and @verdict is :readable(found) {
    <ul id="fates">
      for fate in board.fates_on(found.triangle) key fate.decision {
        <li class.danger={not fate.is_kept}>
          <b>
            if fate.is_kept { "Kept: " } else { "Dropped: " }
          </b>
          {wording.decision_title(board.triangle, fate.decision)}
        </li>
      }
    </ul>
  }
}

view Preview(found: Reading) {
  live premium_columns: List<Column> = if found.triangle.has_premiums() {
    [Column { ..tables.figure_column("premium", "Premium"), cell_class: "apart" }]
  } else {
    []
  }

  live columns = [data_table.column("name", "Read as", sortable: false)]
    + @premium_columns
    + tables.age_columns(found.triangle.ages)
  live table = data_table.table(
    tables.year_lines(found.triangle),
    line => line.name,
    @columns,
    tables.every_row,
  )

  if not found.titles.is_empty() {
    quoted = found.titles.map(it => "“{it}”").join(", ")
    <p id="titles" class="note">"Read as a title, and left out: {quoted}"</p>
  }
  <data_table.Table table={@table} label="Preview" cards={false} class="figures preview">
    view cell(line, field) {
      if field.to_int() is some(age) {
        if found.triangle.years[line.year].paid_by(age) is some(paid) {
          <span class="amount">{found.money.full(paid)}</span>
        }
      } else if field == "premium" {
        if found.triangle.years[line.year].premium is some(premium) {
          <span class="premium">{found.money.full(premium)}</span>
        }
      } else {
        <b>{line.name}</b>
      }
    }
  </data_table.Table>
  for at, warning in found.warnings key at { <p class="alert warning">{warning}</p> }
}
