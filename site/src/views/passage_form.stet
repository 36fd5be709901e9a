// The dialog in which a passage is entered or changed.
import text_search
import unicode
import widgets/combobox { Combobox }
import widgets/dialog { AlertDialog }
import ../rules/catalog
import ../rules/score { Hands, Passage, Sticks }
import ../rules/seen { Seen, seen_in }
import ../rules/tempo { Bar, Beat }
import ../rules/tour { Tour }
import ../state/session
import ./pin_options { PinOptions }

// A new passage has no id until it's saved. `pin` is a position in `players`, who are those that
// the form opened with, since another tab may change the tour's meanwhile.
data Draft {
  id: Int? = none,
  instrument: Text = "",
  first_bar: Bar? = none,
  first_beat: Beat? = none,
  last_bar: Bar? = none,
  last_beat: Beat? = none,
  sticks: Sticks = :snare_sticks,
  hands: Hands = 2,
  pin: Size? = none,
  players: List<Text> = [],
  replaces: Seen? = none,
}

data Mistake { message: Text }

var draft = Draft {}
var is_open = false
var mistake: Text? = none

pub fn open_new() {
  (@draft, @is_open, @mistake) = (Draft { players: session.tour.players }, true, none)
}

pub fn open(passage: Passage) {
  Passage { id, instrument, first_bar, first_beat, last_bar, last_beat, sticks, hands, pin, .. } =
    passage
  open_new()
  @draft = Draft {
    ..@draft,
    id,
    instrument,
    first_bar,
    first_beat,
    last_bar,
    last_beat,
    sticks,
    hands,
    pin,
    replaces: seen_in(session.tour, id),
  }
}

fn Draft.passage(self, tour: Tour) -> Passage {
  instrument = unicode.trim(@instrument)
  if instrument.is_empty() { fail Mistake { message: "Name the instrument." } }
  first_bar = @first_bar else fail Mistake { message: "Give the passage’s first bar." }
  (first_beat, last_bar) = (@first_beat else 1, @last_bar else first_bar)
  check_beat(tour, first_bar, first_beat)
  check_beat(tour, last_bar, @last_beat else 1)
  if last_bar < first_bar or (last_bar == first_bar and (@last_beat else first_beat) < first_beat) {
    fail Mistake { message: "The passage can’t end before it begins." }
  }

  Passage {
    id: @id else tour.unused_id(),
    instrument,
    first_bar,
    first_beat,
    last_bar,
    last_beat: @last_beat,
    sticks: @sticks,
    hands: @hands,
    pin: @pin_among(tour.players),
  }
}

fn Draft.pin_among(self, players: [Text]) -> Size? {
  pin = try @pin
  name = @players[pin]
  if players.get(pin) == name { return pin }
  players.find(name) else fail Mistake { message: "{name} is no longer one of the players." }
}

fn check_beat(tour: Tour, bar: Bar, beat: Int) {
  beats: Int = tour.tempo.beats_in(bar)
  if beat > beats {
    fail Mistake { message: "Bar {bar} has only {beats.with_noun("beat", "beats")}." }
  }
}

// Returns what saving would replace, if that's not what the form expects.
fn Draft.surprise_in(self, tour: Tour) -> Seen? {
  found = try seen_in(tour, @id)
  var expected = @replaces else return found
  if expected.pinned_to is some(name) and not tour.players.has(name) { expected.pinned_to = none }
  if found == expected { none } else { found }
}

fn save() {
  session.catch_up()
  passage = @draft.passage(session.tour) catch refusal {
    @mistake = refusal.message
    return
  }

  if @draft.surprise_in(session.tour) is some(found) {
    pin = found.pinned_to.map(name => ", pinned to {name}") else ""
    @mistake = "Another tab has saved this as {session.title_of(found.passage)}{pin}. Save again to replace it."
    @draft.replaces = found
    return
  }

  session.change(tour => tour.enter_passage(passage))
  @is_open = false
}

// Picking an instrument suggests the sticks that it last had, or else its usual ones.
fn pick(instrument: Str) {
  @draft.instrument = instrument
  if session.tour.passages.last_where(passage => passage.instrument == instrument) is some(last) {
    (@draft.sticks, @draft.hands) = (last.sticks, last.hands)
  } else if catalog.look_up(instrument) is some(usual) {
    (@draft.sticks, @draft.hands) = (usual.sticks, usual.hands)
  }
}

// A click outside an AlertDialog does nothing, so a stray one loses no typing.
pub view PassageDialog() {
  if @is_open {
    <AlertDialog aria-label="Passage" on.close={@is_open = false}>
      <form on.submit={save()}>
        <h2>
          if @draft.id is none { "New passage" } else { "Edit passage" }
        </h2>
        <InstrumentField/>
        <BarFields/>
        <PlayingFields/>
        if @mistake is some(message) { <p class="alert danger" role="alert">{message}</p> }
        <footer>
          <button type="button" on.click={@is_open = false}>"Cancel"</button>
          <button class="primary">"Save passage"</button>
        </footer>
      </form>
    </AlertDialog>
  }
}

view InstrumentField() {
  live matches =
    session.tour.instrument_names().filter(name => text_search.contains(name, @draft.instrument))

  <label>
    "Instrument name"
    <Combobox
      text={@draft.instrument}
      options={@matches}
      placeholder="Pick one, or type any name"
      on.input={@draft.instrument = value}
      on.pick={pick(value)}
    >
      view row(name) { {name} }
    </Combobox>
  </label>
}

view BarFields() {
  <div class="fields">
    <label>"From bar" <input inputmode="numeric" value={edit @draft.first_bar}/></label>
    <label>
      "On beat" <input inputmode="numeric" placeholder="1" value={edit @draft.first_beat}/>
    </label>
    <label>
      "To bar" <input inputmode="numeric" placeholder="same" value={edit @draft.last_bar}/>
    </label>
    <label>
      "Through beat" <input inputmode="numeric" placeholder="last" value={edit @draft.last_beat}/>
    </label>
  </div>
}

view PlayingFields() {
  <div class="fields">
    <label>
      "Played with"
      <select value={edit @draft.sticks}>
        for sticks in Sticks.all { <option value={sticks.name}>{sticks.label}</option> }
      </select>
    </label>
    <label>
      "Needs"
      <select value={edit @draft.hands}>
        <option value="1">"One hand"</option>
        <option value="2">"Both hands"</option>
      </select>
    </label>
  </div>
  <label>
    "Pinned to" <select value={edit @draft.pin}><PinOptions players={@draft.players}/></select>
  </label>
}
