// The part of the page where things are entered.
import widgets/tabs
import ./itinerary { Itinerary }
import ./parts { Parts }
import ./passages { Passages }
import ./setup { Halls, Players }
import ./tempo_marks { TempoMarks }

table Topic | label: Str {
  passages  | "Passages"
  tempo     | "Tempo"
  players   | "Piece and players"
  halls     | "Halls"
  tour      | "Tour"
  parts     | "Running parts"
}

pub view Workbench() {
  var topic = Topic.passages

  <section class="workbench card stack">
    <tabs.Tabs
      id="topics"
      aria-label="Topics"
      items={Topic.all}
      selected={@topic}
      on.select={@topic = value}
    >
      view label(item) { {item.label} }
    </tabs.Tabs>
    <tabs.Panel id="topics">
      match @topic {
        :passages => <Passages/>
        :tempo => <TempoMarks/>
        :players => <Players/>
        :halls => <Halls/>
        :tour => <Itinerary/>
        :parts => <Parts/>
      }
    </tabs.Panel>
  </section>
}
