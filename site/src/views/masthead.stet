import icons { Icon }
import widgets/tabs
import ../office { Screen }
import ./dialogs

pub view Masthead() {
  <header class="masthead dark">
    <h1><Icon name={icons.bean}/>"Cocoa Lots and Claims"</h1>
    <tabs.Tabs
      id="screens"
      aria-label="Screens"
      items={Screen.all}
      selected={office.screen}
      on.select={office.show(value)}
    >
      view label(screen) { "{screen.label}" }
    </tabs.Tabs>
    <div class="row end">
      <button class="ghost" on.click={dialogs.open(:new_shipment)}>
        <Icon name={icons.ship}/>"New shipment"
      </button>
      <button class="ghost" on.click={dialogs.open(:new_delivery)}>
        <Icon name={icons.plus}/>"New delivery"
      </button>
      <button class="ghost" on.click={dialogs.open(:files)}><Icon name={icons.folder_open}/>"Files"</button>
      <button
        class="ghost icon"
        aria-label="Undo"
        data-tip="Undo"
        disabled={not office.can_undo}
        on.click={office.undo()}
      >
        <Icon name={icons.undo_2}/>
      </button>
      <button
        class="ghost icon"
        aria-label="Redo"
        data-tip="Redo"
        disabled={not office.can_redo}
        on.click={office.redo()}
      >
        <Icon name={icons.redo_2}/>
      </button>
    </div>
  </header>
}
