// Completes a claims triangle by the chain ladder method, one step at a time.
import icons { Icon }
import widgets/menus
import widgets/toasts
import widgets/tooltips
import ./board
import ./curves { Curves }
import ./explainer { Explainer }
import ./paste_dialog { PasteDialog }
import ./player { Player }
import ./reserve_step { PrintedDrivers }
import ./reserve_table { ReserveTable }
import ./sources
import ./statement
import ./titles { Titles }
import ./triangle_table { TriangleTable }
import ./what_changed { WhatChanged }

view Page() {
  <main on.keydown={player.press(event)} on.paste={take_paste(event)}>
    <header>
      <hgroup>
        <h1>"Completing the Claims Triangle"</h1>
        <p>
          "Claims take years to settle. See how much to set aside, and which past years say so."
        </p>
      </hgroup>
      <div class="row screen-only">
        <ExampleMenu/>
        <button on.click={paste_dialog.open()}>
          <Icon name={icons.clipboard_paste}/>"Paste your triangle"
        </button>
      </div>
    </header>
    <UnopenedWork/>
    <Player/>
    // Views hold positions in the triangle, so they start over when another is opened.
    <Workspace key={board.source}/>
    if paste_dialog.is_open { <PasteDialog/> }
    <toasts.ToastList/>
    <tooltips.Tooltips/>
  </main>
}

// A paste anywhere outside a field is taken to be a triangle.
fn take_paste(event: TextEvent) {
  if event.in_text_field or event.text.is_blank() { return }
  event.prevent_default()
  paste_dialog.open_with(event.text)
}

view ExampleMenu() {
  <menus.Menu class="ghost">
    view label() { "Examples" <Icon name={icons.chevron_down}/> }
    for example in sources.examples key example.title {
      <menus.MenuItem on.click={board.open(example)}>{example.title}</menus.MenuItem>
    }
  </menus.Menu>
}

view UnopenedWork() {
  if board.is_save_damaged {
    <p class="alert warning screen-only">"Your saved work is damaged, so an example is open."</p>
  }
  for at, paste in board.refused_pastes key at {
    <div class="alert warning row screen-only">
      <p>
        "Your saved triangle “{paste.title}” can no longer be read. Its text is kept until you discard it."
      </p>
      <button aria-label="Correct “{paste.title}”" on.click={paste_dialog.correct(paste)}>
        "Correct"
      </button>
      <button aria-label="Discard “{paste.title}”" on.click={board.discard(paste)}>
        "Discard"
      </button>
    </div>
  }
}

view Workspace() {
  <div class="workspace">
    <section class="panel records">
      <hgroup>
        <h2>{board.source.title}</h2>
        <Titles/>
        <p class="note">"Total paid by each age, for each claim year. {board.source.note}"</p>
      </hgroup>
      <TriangleTable/>
    </section>
    <Explainer/>
    if board.is_finished and statement.lines_of(board.analysis, board.unit) is some(lines) {
      <ReserveTable lines={lines}/>
      <WhatChanged/>
      <PrintedDrivers/>
    }
    <Curves/>
  </div>
}
