import widgets/dialog
import widgets/shortcuts { Command }
import widgets/toasts
import widgets/tooltips
import ./state/arranging
import ./state/selection
import ./state/session
import ./views/files { UnreadableNotice }
import ./views/findings { Findings }
import ./views/masthead { Masthead }
import ./views/parts { Parts }
import ./views/stage { Stage }
import ./views/timeline { Timeline }
import ./views/passage_form { PassageDialog }
import ./views/workbench { Workbench }

type Shortcut = undo | redo | cancel

const commands = [
  Command { id: Shortcut.undo, label: "Undo", keys: "mod+z" },
  Command { id: Shortcut.redo, label: "Redo", keys: "mod+shift+z" },
  Command { id: Shortcut.cancel, label: "Cancel", keys: "escape" },
]

view Page() {
  var listener = shortcuts.Listener()

  <main on.keydown={if @listener.press(event, commands) is some(shortcut) { run(shortcut) }}>
    <Masthead/>
    <UnreadableNotice/>
    <div class="overview">
      <Stage/>
      <Findings/>
    </div>
    <Timeline/>
    <Workbench/>
    <div class="printout"><Parts/></div>
    <PassageDialog/>
    <dialog.ConfirmDialog/>
    <toasts.ToastList/>
    <tooltips.Tooltips/>
  </main>
}

fn run(shortcut: Shortcut) {
  match shortcut {
    :undo => session.undo_change()
    :redo => session.redo_change()
    :cancel => {
      arranging.cancel()
      selection.clear()
    }
  }
}
