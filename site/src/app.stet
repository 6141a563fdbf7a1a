import icons { Icon }
import ./views/board { Board }

view Page() {
  <div class="app">
    <header class="masthead">
      <h1><Icon name={icons.stamp}/>"Overdue Invoice Board"</h1>
    </header>
    <main><Board/></main>
  </div>
}
