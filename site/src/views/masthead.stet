import icons { Icon }
import widgets/tabs
import ../desk
import ../screen { Tab }

pub view Masthead() {
  <header class="masthead">
    <h1><Icon name={icons.stamp}/>"Overdue Invoice Board"</h1>
    <tabs.Tabs
      id="screens"
      aria-label="Screens"
      items={Tab.all}
      selected={screen.current_tab}
      on.select={screen.show(value)}
    >
      view label(tab) {
        <span data-tab={tab.name}>{tab.label}</span>
        if tab == :to_match and desk.to_match_count > 0 {
          <span class="badge warning">"{desk.to_match_count}"</span>
        }
      }
    </tabs.Tabs>
    <div class="tools">
      <button
        class="ghost"
        aria-label="Undo"
        disabled={not desk.history.can_undo()}
        on.click={desk.step_back()}
      >
        <Icon name={icons.undo_2}/><span class="wide-only">"Undo"</span>
      </button>
      <button
        class="ghost icon"
        aria-label="Redo"
        disabled={not desk.history.can_redo()}
        on.click={desk.step_forward()}
      >
        <Icon name={icons.redo_2}/>
      </button>
      <button
        class="ghost icon"
        aria-label="Settings"
        on.click={screen.open(:settings(desk.books.letterhead))}
      >
        <Icon name={icons.settings}/>
      </button>
      <button class="primary" on.click={screen.open(:paste(screen.current_tab.pastes))}>
        <Icon name={icons.clipboard_paste}/>"Paste"
      </button>
    </div>
  </header>
}
