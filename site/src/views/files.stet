// Starting another piece, and keeping one in a file.
import browser
import json
import uploads { FileButton }
import widgets/dialog
import widgets/menus { Menu, MenuItem }
import widgets/toasts
import ../rules/sample { sample_tour }
import ../rules/tour { Tour }
import ../state/playback
import ../state/selection
import ../state/session

pub view FileButtons() {
  <Menu class="ghost">
    view label() { "New" }
    <MenuItem on.click={switch_to(Tour.blank())}>"An empty piece"</MenuItem>
    <MenuItem on.click={switch_to(sample_tour())}>"The sample piece"</MenuItem>
  </Menu>
  <FileButton
    class="ghost"
    accept=".json"
    multiple={false}
    on.files={for file in value { open_file(file) }}
  >
    "Open"
  </FileButton>
  <button class="ghost" on.click={download()}>"Download"</button>
}

fn download() {
  Files.download(File([json.encode(session.tour)], "{session.tour.title}.json"))
}

pub view UnreadableNotice() {
  if session.is_unreadable {
    <div class="unreadable alert warning row" role="alert">
      "The piece that’s saved in this browser couldn’t be read, so this is the sample. Download yours before you change anything."
      <button class="small" on.click={download_unreadable()}>"Download what was saved"</button>
    </div>
  }
}

fn download_unreadable() {
  if session.saved_text() is some(text) { Files.download(File([text], "Unreadable piece.json")) }
}

action switch_to(next: Tour) {
  skip if running

  if session.tour != sample_tour() and session.tour != Tour.blank() {
    detail = "This browser keeps one piece, so download this one first if you still need it."
    if not await dialog.confirm(
      "Replace {session.tour.title}?",
      detail: detail,
      accept: "Replace",
    ) {
      return
    }
  }

  session.change(tour => tour = copy next)
  selection.clear()
  playback.seek(0)
}

action open_file(file: File) {
  queue if running

  text = (await Files.read_text(file)) else ""
  if json.try_decode<Tour>(text) is some(tour) {
    switch_to(tour)
  } else {
    toasts.show("That file isn’t a piece from this page.", kind: :error)
  }
}
