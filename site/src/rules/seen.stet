// What a form remembers of a passage, so that it can tell if another tab has since changed it.
import ./score { Passage }
import ./tour { Tour }

// A passage as it was in the tour. Its pin is a name, since positions shift when a player leaves.
pub data Seen { passage: Passage, pinned_to: Text? }

pub fn seen_in(tour: Tour, id: Int?) -> Seen? {
  passage = try tour.passage(try id)
  pinned_to = passage.pin.map(pin => tour.players[pin])
  Seen { passage: Passage { ..passage, pin: none }, pinned_to }
}
