import browser
import icons { Icon }
import widgets/tabs
import ../rules/words
import ../state/calendar
import ../state/commands
import ../state/navigation { Screen }
import ../state/office
import ./dialogs { Purpose }

pub view Masthead() {
  <header class="masthead dark">
    <h1><Icon name={icons.bean}/>"Cocoa Lots and Claims"</h1>
    <tabs.Tabs
      id="screens"
      aria-label="Screens"
      items={Screen.all}
      selected={navigation.screen}
      on.select={navigation.show(value)}
    >
      view label(screen) { "{screen.label}" }
    </tabs.Tabs>
    <div class="row end">
      <Opener purpose={:new_shipment} label="New shipment"><Icon name={icons.ship}/></Opener>
      <Opener purpose={:new_delivery} label="New delivery"><Icon name={icons.plus}/></Opener>
      <Opener purpose={:files} label="Files"><Icon name={icons.folder_open}/></Opener>
      <Opener purpose={:help} label="Help"><Icon name={icons.info}/></Opener>
      <button
        class="ghost icon"
        aria-label="Undo"
        data-tip="Undo"
        disabled={not office.can_undo}
        on.click={commands.retrace(:undo)}
      >
        <Icon name={icons.undo_2}/>
      </button>
      <button
        class="ghost icon"
        aria-label="Redo"
        data-tip="Redo"
        disabled={not office.can_redo}
        on.click={commands.retrace(:redo)}
      >
        <Icon name={icons.redo_2}/>
      </button>
    </div>
  </header>
  <Notice/>
}

view Opener(purpose: Purpose, label: Str, children: view()) {
  <button class="ghost opener" aria-label={label} on.click={dialogs.open(purpose)}>
    children()
    <span>{label}</span>
  </button>
}

view Notice() {
  if office.is_unreadable {
    <p class="notice" role="alert">
      "The saved book couldn't be read, and nothing is saved until you replace it. "
      "Restore a backup from Files. "
      <button class="link" on.click={download_unread()}>"Download the unread book"</button>
    </p>
  } else if office.flaw is some(found) {
    <p class="notice" role="alert">
      "{words.flaw(found)} "
      if found is (:delivery(_, _) | :shipment(_, _)) {
        "Edit or delete it, or a backup of this book can't be restored."
      } else {
        "A backup of this book can't be restored until that's mended in the file."
      }
    </p>
  } else if office.book.holdings.is_empty() and not office.book.is_sample {
    <p class="notice">
      "There's no cocoa in this book yet. Press New delivery, or bring in a spreadsheet from Files."
    </p>
  }
  if office.book.is_sample {
    <p class="notice">
      "This is an invented sample. Drag a delivery into another lot, and see which claims survive. To start your own book, open Files."
    </p>
  }
}

fn download_unread() {
  text = office.unread_text() else return
  Files.download(File([text], "cocoa-unread-{calendar.today}.json"))
}
