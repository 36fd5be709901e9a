# Reviews

## 2027-01-09, at 438b712

I drove the built page in Chromium: odd text in the forms, double clicks, two tabs, replacing a piece and undoing that, printing, and pieces of up to 9999 bars. Through the rules I tried every split of the sample, in each hall, with three to five players, and with and without learned parts. I also ran 6000 small pieces with odd halls, limits, pins and splits against a try-everything search that uses the page's own checks, and which finished on 5914. "No other sharing does better" was never wrong there, and nothing panicked.

### Bugs, worst first

Each was seen on the built page.

**1. A pin is lost though all the pins can be kept, and one split can bring that about.**

- Input: take `dense_tour(46, 20, 3)` from pins.tests, which has 27 passages and three players. Set the reach to 1.5 m and the stick change to 4 s, and then pin each covered passage to its player, by `pinned_as_planned(tour, 1)`. The page keeps all 17 pins. Split Bongos, bars 17–18 at 18.
- Right: every pin is still kept, since Chi can play straight through as before. SPEC.md says that pinned assignments are kept, and README.md that no pin is lost when all could be.
- Seen: "Bongos, bar 18" is an impossible moment, with "Chi, who is pinned to it, has 0.0 s after Bongos 2, but needs 0.8 s to walk." The verdict says "cut short", as it did before the split.
- With seed 31, splitting Congas, bars 15–18 at 16 loses another player's pin, Castanets, bar 16. With no split at all, `dense_tour(6, 100, 3)`, set up in the same way, loses Snare drum, bar 10, which was pinned to the player who had it.
- I found no case with the default limits. Keeping the parts first avoids both losses by splitting.

**2. A split takes a learned passage from its learner, in the hall where the parts were kept.**

- Input: in the sample at the Corn Exchange, pin both Snare drum, bars 14–23 and Triangle, bars 19–22 to Ben. He plays the snare drum, and the triangle is uncovered. Keep these parts, and then split the triangle at 20.
- Right: Ben still plays the snare drum. README.md says that splitting takes no passage from its learner in that hall, and neither the music nor the pins' bars have changed.
- Seen: "Snare drum, bars 14–23: dropped from Ben's part". Nobody plays those ten pinned and learned bars, and Ben gets the triangle's four, which he never learned. The verdict says that no other sharing does better.
- README.md also says that both halves keep the pin, and that fewer pins uncovered comes first. Those rules give this answer, so one of the three has to yield.

**3. A double click on Split splits twice, the second time at a bar that nobody chose.**

- Input: in the sample, click Cymbal, bars 7–11, type 10, and double-click Split.
- Right: bars 7–9 and 10–11, as one step to undo. A double click on a passage's Delete button, or a player's Remove, acts once.
- Seen: three passages, bars 7, 8–9 and 10–11, with "26 of 29" and no message. One Undo leaves it split.

### For the owner to decide

- **A split can leave more music unplayed,** since the search counts passages and not bars. In the sample at the Corn Exchange, split the uncovered Triangle, bars 19–22 anywhere. Its halves push out all of Snare drum, bars 14–23. The figure improves from 24 of 27 to 25 of 28, with "No other sharing does better", while the unplayed bars go from 11 to 17. Splitting Tubular bells, bars 28–29 takes them to 13.
- **Splitting a covered passage can uncover another** when the search is cut short and no parts are kept. That happened in 3 of 200 single splits on the 400-bar pieces.
- **A part can change hands in mid-passage for nothing.** Split the sample's Bass drum, bars 2–4 at 4, and Ana's part has the left hand for 2–3 and the right for 4.
- **An edited passage isn't marked as new.** Keep the sample's parts, and change Cymbal, bars 7–11 to Vibraphone, bars 7–10. The page says "Everyone plays what they learned".
- **Another tab's edits, with the split form open.** If it deletes the passage, the form vanishes without a word, though the ticket asks the page to say so. If it changes the passage and you click that passage again, Split is still refused once, though README.md counts from when you last selected it.
- **A pace with a decimal comma is dropped without a word.** Type "0,5" and press Tab, and the field goes back to 1.2.
- **Large pieces are slow.** The duplicate trials took about 75 s on 400 passages and 30 instruments. Each edit took 13 s on 180 passages with eight players, 40 instruments and a reach of 2 m.
