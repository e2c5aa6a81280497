// The keyboard's shortcuts, and the help that lists them.
import page
import widgets/dialog
import widgets/shortcuts { Command }
import ./session

type Action = undo | redo | remove | give_up_drag | help

var listener = shortcuts.Listener()
var shows_help = false

live commands = [
  Command { id: Action.undo, label: "Undo", keys: "mod+z" },
  Command { id: Action.redo, label: "Redo", keys: "mod+shift+z" },
  Command { id: Action.remove, label: "Remove the selected part", keys: "delete" },
  Command { id: Action.give_up_drag, label: "Give up a drag", keys: "escape" },
  Command { id: Action.help, label: "Show this help", keys: "?" },
]

pub fn press(event: KeyEvent) {
  pressed = @listener.press(event, @commands) else return
  match pressed {
    :undo => session.step_back()
    :redo => session.step_forward()
    :remove => if not is_keyboard_in_menu_or_box() { session.remove_selected() }
    :give_up_drag => session.drop_draft()
    :help => show_help()
  }
}

// There she's looking at an entry or a boxed lens, and not at what's selected on the rail.
fn is_keyboard_in_menu_or_box() -> Bool {
  page.exists("[role=menu]:focus-within, #box:focus-within")
}

pub fn show_help() { @shows_help = true }

pub view Help() {
  if not @shows_help { return }
  <dialog.Dialog aria-label="How to use the bench" on.close={@shows_help = false}>
    <h2>"How to use the bench"</h2>
    <p>"Light travels from left to right."</p>
    <p>
      "Drag anything along the rail. Drag F or F′ to change a focal length, and pull it through its "
      "lens to make that diverge. The small arrows widen a rim. A green dot on the rail is a place "
      "where the selected thing is in focus."
    </p>
    <p>"Tab and the arrow keys move the same handles. Hold Shift for single millimeters."</p>
    <p>
      "To let the page lay out the bench, give it the height of the picture that you want, press "
      "Find layouts, and then press one of them. Lenses that aren't used wait in the box. If your "
      "screen is clamped, turn on “Keep the screen where it is” first."
    </p>
    <p>
      "Dashed lines and outlined images are where light doesn't really go. The lenses are ideal and "
      "thin, each is set in an opaque plate, and heights are stretched in the drawing."
    </p>
    <shortcuts.Sheet commands={@commands}/>
    <footer><button on.click={@shows_help = false}>"Close"</button></footer>
  </dialog.Dialog>
}
