# Reviews

## 2027-01-09, at 438b712

I drove the built page in Chromium: odd text in the forms, double clicks, two tabs, replacing a piece and undoing that, printing, and pieces of up to 9999 bars. Through the rules I tried every split of the sample, in each hall, with three to five players, and with and without learned parts. I also ran 6000 small pieces with odd halls, limits, pins and splits against a try-everything search that uses the page's own checks, and which finished on 5914. "No other sharing does better" was never wrong there, and nothing panicked.

### Bugs, worst first

Each was seen on the built page.

**1. A pin is lost though all the pins can be kept, and one split can bring that about.**

- Input: take `dense_tour(46, 20, 3)` from pins.tests, which has 27 passages and three players. Set the reach to 1.5 m and the stick change to 4 s, and then pin each covered passage to its player, by `pinned_as_planned(tour, 1)`. The page keeps all 17 pins. Split Bongos, bars 17–18 at 18.
- Right: every pin is still kept, since Chi can play straight through as before. SPEC.md says that pinned assignments are kept, and README.md that no pin is lost when all could be.
- Seen: "Bongos, bar 18" is an impossible moment, with "Chi, who is pinned to it, has 0.0 s after Bongos 2, but needs 0.8 s to walk." The verdict says "cut short", as it did before the split.
- With seed 31, splitting Congas, bars 15–18 at 16 loses another player's pin, Castanets, bar 16. With no split at all, `dense_tour(6, 100, 3)`, set up in the same way, loses Snare drum, bar 10, which was pinned to the player who had it.
- I found no case with the default limits. Keeping the parts first avoids both losses by splitting.

**2. A split takes a learned passage from its learner, in the hall where the parts were kept.**

- Input: in the sample at the Corn Exchange, pin both Snare drum, bars 14–23 and Triangle, bars 19–22 to Ben. He plays the snare drum, and the triangle is uncovered. Keep these parts, and then split the triangle at 20.
- Right: Ben still plays the snare drum. README.md says that splitting takes no passage from its learner in that hall, and neither the music nor the pins' bars have changed.
- Seen: "Snare drum, bars 14–23: dropped from Ben's part". Nobody plays those ten pinned and learned bars, and Ben gets the triangle's four, which he never learned. The verdict says that no other sharing does better.
- README.md also says that both halves keep the pin, and that fewer pins uncovered comes first. Those rules give this answer, so one of the three has to yield.

**3. A double click on Split splits twice, the second time at a bar that nobody chose.**

- Input: in the sample, click Cymbal, bars 7–11, type 10, and double-click Split.
- Right: bars 7–9 and 10–11, as one step to undo. A double click on a passage's Delete button, or a player's Remove, acts once.
- Seen: three passages, bars 7, 8–9 and 10–11, with "26 of 29" and no message. One Undo leaves it split.

### For the owner to decide

- **A split can leave more music unplayed,** since the search counts passages and not bars. In the sample at the Corn Exchange, split the uncovered Triangle, bars 19–22 anywhere. Its halves push out all of Snare drum, bars 14–23. The figure improves from 24 of 27 to 25 of 28, with "No other sharing does better", while the unplayed bars go from 11 to 17. Splitting Tubular bells, bars 28–29 takes them to 13.
- **Splitting a covered passage can uncover another** when the search is cut short and no parts are kept. That happened in 3 of 200 single splits on the 400-bar pieces.
- **A part can change hands in mid-passage for nothing.** Split the sample's Bass drum, bars 2–4 at 4, and Ana's part has the left hand for 2–3 and the right for 4.
- **An edited passage isn't marked as new.** Keep the sample's parts, and change Cymbal, bars 7–11 to Vibraphone, bars 7–10. The page says "Everyone plays what they learned".
- **Another tab's edits, with the split form open.** If it deletes the passage, the form vanishes without a word, though the ticket asks the page to say so. If it changes the passage and you click that passage again, Split is still refused once, though README.md counts from when you last selected it.
- **A pace with a decimal comma is dropped without a word.** Type "0,5" and press Tab, and the field goes back to 1.2.
- **Large pieces are slow.** The duplicate trials took about 75 s on 400 passages and 30 instruments. Each edit took 13 s on 180 passages with eight players, 40 instruments and a reach of 2 m.

## 2027-01-09, a second review, at bed5cfc

The code is as it was for the first review, so its bugs still stand. I looked at what it didn't: the Halls and Tempo tabs, which duplicates are tried, and edits that should only make a piece easier. On about 100 random pieces with their parts kept, I tried deleting passages, and on 60 of them a faster pace, a quicker stick change, a longer reach, another player and another instrument. Only deleting and the reach upset anything.

In Chromium I also tried files that were empty, cut short or from a later version, full browser storage, dragging and scrubbing off the edge, printing in dark mode, a phone's width, and 180 passages in a tiny hall or at extreme limits. Those showed no bug, apart from the stacking that's listed below.

### Bugs, worst first

Each was seen on the built page. The small pieces have one player, Ana, with the default limits, at 120 in 4, and snare sticks throughout. Their hall is 1400 by 600 cm.

**1. Deleting a passage makes another impossible, far away in the piece, even one that's pinned or learned.**

- Input: Snare drum is at (200, 300), Cowbell at (350, 300) and Woodblock at (500, 300). The passages are Snare drum 1–2, Woodblock 4 and Cowbell 20, all for both hands. Every passage is covered. Delete Cowbell, bar 20.
- Right: Ana still plays the other two, just as she did. Their bars, their instruments' places and her limits are the same, and she has less to play. SPEC.md says that pins are kept.
- Seen: "1 of 2 passages covered. No other sharing does better". Woodblock, bar 4 is an impossible moment, with "Ana has 2.0 s after Snare drum, but needs 2.5 s to walk." It's the same with both pinned to her. With the parts kept, it's "dropped from Ana's part".
- At a real size, keep the parts of `long_tour(21, 100)`, and delete Glockenspiel, bars 75–82. Ben loses Gong, bars 5–10 and Cymbal, bars 32–39, and is given two passages that he never learned.
- README.md's rules on where a player stands, and on an instrument leaving with its last passage, allow this between them. But nobody who makes a cut would expect it, and the page had just shown how to play the "impossible" passage.

**2. A double click on "Remove this hall" removes two halls.**

- Input: in the sample, with the Corn Exchange as tonight's hall, open Halls and double-click "Remove this hall".
- Right: the Playhouse and the Cathedral are left. With either of those as tonight's, a double click removes just the one.
- Seen: only the Cathedral is left, with no question or message. One Undo brings back only the Playhouse, and after a reload both layouts are gone for good.
- "Take off" does the same. Duplicate the Triangle and then the Woodblock, and double-click Take off beside Triangle 2. Woodblock 2 goes as well.

**3. A longer reach makes a passage impossible.**

- Input: Cowbell is at (200, 200), Woodblock at (380, 200) and Snare drum at (290, 460). Cowbell 1–2 and Woodblock 1–2 need one hand each, and Snare drum 4 needs both. Every passage is covered. Raise the reach from 1 m to 1.1 m.
- Right: every passage is still covered. Whatever can be played with a reach of 1 m can be played with more.
- Seen: "2 of 3 passages covered. No other sharing does better with this setup", and "Ana has 2.0 s after Cowbell, but needs 2.2 s to walk."
- With the parts kept, the same change dropped a learned passage in 3 of 40 pieces of 100 bars. In `long_tour(23, 100)`, Chi loses Cymbal, bar 76.

### For the owner to decide

- **The trials can miss the plainest use of a duplicate,** which is to save a long walk. Give one player Tam-tam 1–2 with the large beater and Tubular bells 7–8 with hammers, at 120 in 4, placed as in the sample's Cathedral. The page says that she needs 11.1 s to walk, and then "No single duplicate was found to help. No help where tried: Tubular bells." Yet pressing Duplicate beside the bells, under Halls, covers everything. README.md only promises spots "near the trouble", which leaves out an instrument that was last played 8 s or more before.
- **With a reach of 0.7 m, the trials also miss a duplicate that would be reached together with another instrument.** One player has Bass drum 1–4 at (300, 200) and Triangle 2–3 at (900, 200), each for one hand. The page says "No help where tried: Bass drum, Triangle", though a triangle at (430, 200) covers both.
- **A duplicate that would give back a learned passage counts as "No help"** if an unlearned one has filled the gap. Take Cowbell (200, 300), Snare drum (400, 300) and Woodblock (620, 300), with Snare drum 1–2, Woodblock 4–5 and Cowbell 4, all for both hands. Keep the parts, and drag the woodblock to the far end. No duplicate is offered, though a woodblock near its old place gives "Everyone plays what they learned".
- **Instruments are put on top of each other without a word,** and then there's no walk between them. In a new piece, the 20th instrument and all later ones land exactly on the first. Narrowing the Corn Exchange to 10 m puts the Triangle exactly on the Glockenspiel. Widening a hall again doesn't put its instruments back, though Undo does.
- **A new tempo can change the meter by accident.** "Beats in a bar" starts at 4, whatever is in force. Enter only bar 28 and 60 bpm in the sample, and bars 28–32 go from 3 beats to 4, which gives the players 5 s that they don't have.
- **A closing ritardando or accelerando does nothing without a later mark.** The form accepts "Move gradually" on the last mark, and the list then shows it as a steady tempo, with no warning.
- **Just looking at another hall counts as an edit.** It clears Redo. Done in a second tab, it switches the first tab's hall and clears its Undo, so a deletion there can't be taken back.
- **Two halls can get the same name.** In the sample, add a hall, remove the Playhouse, and add another. Both are "Hall 4".
