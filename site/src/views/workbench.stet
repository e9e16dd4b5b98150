// The outline beside the selected line's details. A narrow window shows one of them at a time.
import icons { Icon }
import extra/panes { Pane, Panes }
import ../state/navigation
import ./details { Details }
import ./outline_pane { OutlinePane }

const layout = [Pane { label: "Outline", least: 380 }, Pane { label: "Details", least: 480 }]

fn has_room() -> Bool { Window.size().0 >= 900 }

pub view Workbench() {
  var is_wide = has_room()

  task follow_the_window {
    loop {
      await Window.wait_for(["resize"])
      @is_wide = has_room()
    }
  }

  if @is_wide {
    <Panes panes={layout}>
      view pane(index) {
        if index == 0 { <OutlinePane/> } else { <Details/> }
      }
    </Panes>
  } else {
    <div class="alone" hidden={navigation.shows_details}><OutlinePane/></div>
    if navigation.shows_details {
      <div class="alone with-back">
        <button class="ghost" on.click={navigation.show_outline()}>
          <Icon name={icons.arrow_left}/>"Back to the outline"
        </button>
        <Details/>
      </div>
    }
  }
}
