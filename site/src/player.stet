// The buttons that move through the steps, and the reserve as it builds up.
import icons { Icon }
import widgets/shortcuts { Command }
import ./board

type Move = back | next

const commands = [
  Command { id: Move.back, label: "Back", keys: "left" },
  Command { id: Move.next, label: "Next", keys: "right" },
]

var listener = shortcuts.Listener()

pub fn press(event: KeyEvent) {
  move = @listener.press(event, commands) else return
  match move {
    :back => board.back()
    :next => board.next()
  }
}

pub view Player() {
  live last = board.steps.size - 1

  <div class="player" role="group" aria-label="Steps">
    <div class="moves">
      <button disabled={board.position == 0} on.click={board.back()}>
        <Icon name={icons.arrow_left}/>"Back"
      </button>
      <button id="next" class="primary" disabled={not board.can_advance} on.click={board.next()}>
        "Next"<Icon name={icons.arrow_right}/>
      </button>
      <button class="ghost play" disabled={not board.can_advance} on.click={board.toggle_playing()}>
        <Icon name={if board.is_playing { icons.pause } else { icons.play }}/>
        if board.is_playing { "Pause" } else { "Play" }
      </button>
      <button class="ghost" disabled={not board.can_advance} on.click={board.look_at(:reserve)}>
        <Icon name={icons.skip_forward}/>"Finish"
      </button>
    </div>
    <div class="progress">
      <input
        type="range"
        aria-label="Step"
        min="0"
        max={@last}
        value={board.position}
        on.input={board.go_to(value)}
      />
      <span class="note" role="status">"Step {board.position} of {@last}"</span>
    </div>
    <p class="tally">
      <span class="note">
        if board.is_finished { "Reserve" } else { "Reserve so far" }
      </span>
      <strong id="tally">
        if board.rounded is none {
          "On hold"
        } else {
          {board.style.full(board.finished_reserves.sum(it => it else 0))}
        }
      </strong>
    </p>
  </div>
}
