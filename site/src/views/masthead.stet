import icons { Icon }
import ../desk

pub view Masthead() {
  <header class="masthead">
    <h1><Icon name={icons.stamp}/>"Overdue Invoice Board"</h1>
    <div class="tools">
      <button class="ghost" disabled={not desk.history.can_undo()} on.click={desk.step_back()}>
        <Icon name={icons.undo_2}/>"Undo"
      </button>
      <button class="ghost" disabled={not desk.history.can_redo()} on.click={desk.step_forward()}>
        <Icon name={icons.redo_2}/>"Redo"
      </button>
    </div>
  </header>
}
