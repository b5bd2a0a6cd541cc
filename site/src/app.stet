// A spacing chart for one move of a stop-motion puppet.
import icons { Icon }
import ./editor
import ./views/stage { Stage }
import ./views/summary { Summary }

view Page() {
  <div class="app">
    <header class="bar">
      <h1><Icon name={icons.spline}/>"Spacing Chart"</h1>
    </header>
    <main class="desk">
      <Stage/>
      <Summary plan={editor.plan}/>
    </main>
  </div>
}
