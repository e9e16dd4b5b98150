// Cocoa Lots and Claims: what can still be said of cocoa once it's grouped for a buyer.
import icons { Icon }
import widgets/tooltips
import ./views/workbench { Workbench }

view Page() {
  <div class="app">
    <header class="masthead">
      <h1><Icon name={icons.bean}/>"Cocoa Lots and Claims"</h1>
    </header>
    <main><Workbench/></main>
    <tooltips.Tooltips/>
  </div>
}
