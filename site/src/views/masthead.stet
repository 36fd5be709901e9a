import icons { Icon }
import ../state/session
import ./files { FileButtons }

pub view Masthead() {
  <header>
    <hgroup>
      <p>"Sharing Out the Percussion"</p>
      <h1>{session.tour.title}</h1>
    </hgroup>
    <button
      class="ghost icon"
      aria-label="Undo"
      data-tip="Undo"
      disabled={not session.can_undo}
      on.click={session.undo_change()}
    >
      <Icon name={icons.undo_2}/>
    </button>
    <button
      class="ghost icon"
      aria-label="Redo"
      data-tip="Redo"
      disabled={not session.can_redo}
      on.click={session.redo_change()}
    >
      <Icon name={icons.redo_2}/>
    </button>
    <FileButtons/>
    <button class="primary" on.click={Window.print()}>
      <Icon name={icons.printer}/>"Print parts"
    </button>
  </header>
}
