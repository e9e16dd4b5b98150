// Cocoa Lots and Claims: what can still be said of cocoa once it's grouped for a buyer.
import widgets/dialog
import widgets/shortcuts { Command }
import widgets/tabs
import widgets/toasts
import widgets/tooltips
import ./state/commands
import ./state/navigation
import ./state/office { Direction }
import ./views/dialogs { OpenDialog }
import ./views/masthead { Masthead }
import ./views/register_screen { RegisterScreen }
import ./views/sailed_screen { SailedScreen }
import ./views/workbench { Workbench }

// The one function that's meant to replace an unreadable book is called only after a yes.
claim before office.save_over_unread(_) { dialog.confirm returned true }

// A notice of success comes only after a change that wasn't refused.
claim before toasts.show(_, kind, _) { kind != :success or office.change returned _ }

view Page() {
  var listener = shortcuts.Listener()
  live keys = [
    Command { id: Direction.undo, label: "Undo", keys: "mod+z" },
    Command { id: Direction.redo, label: "Redo", keys: "mod+shift+z" },
  ]

  fn press(key: KeyEvent) { commands.retrace(@listener.press(key, @keys) else return) }

  <div class="app" on.keydown={press(event)}>
    <Masthead/>
    <main>
      <tabs.Panel id="screens" class="screen">
        match navigation.screen {
          :outline => <Workbench/>
          :register => <RegisterScreen/>
          :sailed => <SailedScreen/>
        }
      </tabs.Panel>
    </main>
    <OpenDialog/>
    <dialog.ConfirmDialog/>
    <toasts.ToastList/>
    <tooltips.Tooltips/>
  </div>
}
