# Sharing Out the Percussion

A web page that divides a score's percussion among the players on tour. It allows for walks between instruments, stick changes and each hall's layout. It has no server, and keeps your piece in the browser. A browser that crashes can lose the last minute's edits, and **Download** keeps a copy of your own. It's written in Stet, whose pages are experimental.

    stet run --watch    # serves the page
    stet test           # runs the tests
    stet prove          # proves the claims

## Using it

The first visit shows an invented piece, with three players and three halls. **New** starts your own.

1. Under the timeline, enter the **passages**, the **tempo** marks, the **players** and the **halls**.
2. Drag the instruments into place on tonight's platform, or move them with the arrow keys. The passages are shared out again after each change.
3. Press play, or drag along the timeline, to watch the players walk, change sticks and reach two neighbors together.
4. Each **impossible moment** says what stops each player. Ask whether a **duplicate** would help, and add one that does.
5. Click a passage to **pin** it to a player, or to **split** it at a bar line. **Print parts** starts each player's running part on a new sheet. A change that can't wait for the rest before its passage is printed where it's made, with its bar and its hand.
6. Once the players know their parts, **Keep these parts**. Every hall is then shared as near to them as it allows, and the **Tour** tab shows how each one fares.

## The rules

- Every passage goes whole to one player, or is listed as uncovered. Without learned parts, the search covers as many as it can find, and the page says whether any sharing could do better.
- Of two sharings that tie on pins, learned passages and passages covered, the one with less time unplayed wins, to the microsecond and however much walking it takes. Only if that's equal too is the calmer preferred.
- "No other sharing does better" is true of that time as well, and the Tour tab then says "Complete". If all the rest is certain, the page says "Only the time is in doubt", and the tab "Time in doubt". Otherwise the search was cut short. No verdict says that a sharing is the calmest.
- A passage needs one hand or both. A player can play two one-handed passages at once, from a spot that has both instruments in reach. Two players never play on one instrument or from one spot at once, though one who is resting may still be standing there. Any two spots count as different, however close they are, and an instrument changes hands in no time.
- A player stands only behind an instrument or between two neighbors, and stays there until the passage ends. So with a reach of 1 m, two instruments 4.4 m apart are a walk of 4.4 m, though 2.4 m would do at full stretch. "No other sharing does better" means from those spots, and a near miss may yield to a small move of an instrument.
- A player stands as far back as the reach allows, up to 70 cm. So **without learned parts, a longer reach can lengthen a walk** and make a passage impossible. Keep the parts before you raise it.
- Between two passages there has to be time for the walk, plus a stick change if a hand needs different sticks. A free hand can change while the other plays, but nobody changes sticks while walking, since they lie on trays.
- Walks are straight lines at the entered pace. They don't go round instruments, so enter a slower pace for a crowded platform.
- Time follows the tempo marks. An accelerando or a ritardando moves beat by beat, along a straight line from its mark's downbeat to the next mark's. Each beat goes at the line's tempo at the middle of that beat, rounded toward the earlier mark to whole beats a minute, so one bar of 4 from 120 to 60 goes at 113, 98, 83 and 68. The tempo on show is the sounding beat's. A beat that a bar doesn't have counts as its last, and the passage is named and printed with that one. What was entered is kept, and comes back with its meter. Repeats have to be written out.
- A new mark keeps the meter that's in force at its bar, and the form shows that, unless you've typed a meter since the last mark was set.
- A pinned passage never goes to anyone else, and comes before all that aren't pinned. If two pins clash, one is uncovered. Pins hold in every hall, and duplicates belong to one. Removing a player releases their pins.
- A double click on a button that removes, takes off, deletes or splits acts once. Every click on Undo or Redo counts.
- Two tabs share one piece. If the other has changed a passage since its form was opened here, the form says so, and replaces it only at a second save.
- No edit to a passage takes an instrument off a platform, since players may be standing beside it to play others. So whatever could be played before a cut can be played after it. An instrument with nothing to play stays until you **take it off** under Halls, one hall at a time, and its standing spots go with it. If an instrument's only passage is given a new one, as when a name is corrected, the new one takes its places in each hall that lacks it.
- Saving a passage with its own instrument in other capitals respells that instrument in every passage and hall, as one step to undo, and changes no bar, pin, place or assignment. A new passage, or one that's moved to another instrument, takes the known spelling, and the catalog's names keep theirs.
- If a file has one name in two spellings, those are two instruments, and typing the other's moves just that passage.
- A duplicate helps just when somebody plays it once it's added, and the plan is better than without it and than with an empty stand in its place, which would also give the players new spots to stand on. Better means fewer pins uncovered, or as many pins and fewer passages uncovered. Each instrument's spot is chosen, and the offers are ordered, the same way. An offer that saves pins gives both figures, since it may cover fewer passages in all. Offers are withdrawn when tonight's setup changes, in any tab.
- A duplicate is numbered, as in "Triangle 2", and skips a number that's already another instrument's name.

## Splitting a passage

- **Split at bar** takes the first bar of the second half, which may be any from the passage's second bar to its last, and starts as the second. Anything else is refused, with "Choose a bar from 34 to 37." or "Choose bar 2.", and leaves nothing to undo. A passage within one bar can't be split.
- The first half runs from where the passage began to that bar line, and the second from there to where it ended. Both have its instrument, sticks and number of hands. No other passage changes, and no instrument moves in any hall.
- The halves are two passages from then on, in every hall, and the first is left selected. The piece is shared out again, so one player may hand over to another at the bar line, or one half may be uncovered. A player who has both halves of a one-handed passage may change hands between them, as between any two. A split is one step to undo.
- Both halves keep the passage's pin and its learner, since the same person was promised those bars, or has learned them. So for a hand-over, release a half's pin or pin it to someone else. If nobody learned the passage, nobody has learned either half.
- When sharings are compared, all that was split from one passage counts as one passage, one pin and one learned passage. It's uncovered if any half is, a lost pin if any pinned half is uncovered, and dropped if any learned half is. Otherwise it's moved if any half is. The time unplayed is that of the uncovered halves. Passages that were entered separately count separately.
- A half that can be fitted in is still played, though its passage counts as lost. A pinned half comes before all that's unpinned, and a learned half before all that's neither pinned nor learned. The verdict leaves out any sharing that would save passages by doing worse by such a half. Where making room for one has cost passages or time, it says that the time is in doubt, even on a short piece, since a sharing that plays a different pinned or learned passage might tie and leave less.
- The figures on show count each half, and so does the test of whether a duplicate helps.
- **A half stays a half through any edit or pin,** even of its bars or its instrument. To make it count by itself, delete it and enter it again. Halves that an older version of the page split count separately, since it didn't note what they came from.
- If another tab has just changed or deleted the passage, nothing is split, and the page says so. That means since you last selected it, edited it or typed its number. A second try splits it as it's then shown.

## Learned parts

- **Keep these parts** records who plays each passage tonight, in place of any earlier record, and moves and drops nothing in that hall. An uncovered passage is learned by nobody. **Forget the learned parts** clears the record. Each is one step to undo. The record holds in every hall, and is saved and downloaded with the piece. If another tab has just changed tonight's setup, nothing is kept, and the page says so.
- The record also notes each passage's spot and hand, and the reach. They bind nobody, and give the search a plan to start from.
- Kept parts stay playable with any longer reach, in every hall where they could be played with the reach that they were kept with. A learned passage may also be played from that reach's spots, and from its own kept spot, so long as some shorter reach would put a player there. In another hall, a search that's cut short may miss that. An older record has no reach, so it has only its own spots.
- With a record, the search prefers fewer pins uncovered, then fewer learned passages uncovered, then fewer given to another player, then fewer uncovered in all, then less time unplayed, and then the calmer. "No other sharing does better with these learned parts" means that the first five are certain.
- Learned parts never cost a pin that sharing afresh would keep. If the parts can be played just as they were kept, and lose no more pins than sharing afresh, they stand, even where the search then finds a way to save another pin by upsetting them. Otherwise keeping could move passages. That only arises when the search afresh is cut short, and the verdict then says "cut short".
- Nobody loses a learned passage unless a pin, another learned passage or a missing instrument is in their way.
- A change is a passage whose player differs from the record, counting nobody as a player. Another hand, spot or duplicate isn't one. The changes are listed in playing order and marked on the timeline, and one that's moved or dropped says what stops its learner. That reason names only a pinned or a learned passage, so it can differ from the same passage's reason as an impossible moment.
- A printed part marks a line that its player didn't learn as "New tonight", and has "Not tonight" in the place of one that they learned and don't play.
- A passage keeps its learner through any edit or pin, and so do both halves of a split. A new one is learned by nobody, and a deleted one leaves the record. Removing a player leaves their passages learned by nobody. A record that has lost all its passages is still a record, so everything that's played counts as added.
- Trials keep to the learned parts, and a duplicate helps by the same test. Of an instrument's spots that gain as much, the one with the fewest changes is offered.
- The **Tour** tab gives each hall's passages covered, and how certain that is. With a record, it adds the changes, and how many passages sharing afresh would cover, with the same pins. Choosing a row makes that hall tonight's. The rows are worked out in the background while the tab is open, and one that's out of date says "Working…".

## How far the search goes

The search has a fixed budget, so that the page stays quick, and **on a piece of real length it's usually cut short.** The plan still keeps every other rule, but a better one may exist, and the page says so.

These are random pieces for three players and 20 instruments, from [long_pieces.tests](site/src/rules/long_pieces.tests), with 15 of each length:

| Bars | Passages | Cut short | Only the time in doubt |
|-|-|-|-|
| 50 | 22 | 2 of 15 | 2 of 15 |
| 100 | 45 | 9 of 15 | 0 of 15 |
| 400 | 180 | 14 of 15 | 1 of 15 |

A search with over 30 times the budget covered no more at 50 bars, and one more passage in one piece of 100. At 400 it covered more in seven of the 15, by one to three passages. It covered as many and left at least a second less unplayed in one piece of 50 bars, three of 100 and seven of 400, by up to 19 s. So when the search is cut short, an "impossible moment" may be possible, and its reasons only say what's in the way in this plan.

If a search that's cut short loses a pin, the pins are shared by themselves, with 16 times the budget, and the other passages are fitted round them. That search can be cut short too, though it has lost no pin that could be kept on the [busy pieces](site/src/rules/pins.tests) that were tried.

Without learned parts, each edit starts the search afresh. So where it's cut short, a cut or a split may lead it to a worse plan, though the earlier one could still be played. On pieces of 100 and 400 bars, 6 of 320 splits left more passages uncovered, and so did 2 of 320 cuts. Keeping the parts first protects them. An uncovered half adds a search, and with 75 splits in 400 bars an edit takes two to three times as long as it would if they were separate passages.

With learned parts, the search starts from the plan that was kept. It shares the pins and each learner's own passages by themselves, with 16 times the budget, and then shares everything, never doing worse than that. An edit takes about as long as without them, though a pin that stays uncovered can add a search afresh.

Each of the 15 pieces of 400 bars had its parts kept, and then its layout changed ([touring.tests](site/src/rules/touring.tests)). These are the totals, of 1876 learned passages:

| Layout | Moved, with learned parts | Moved, without | Dropped, with | Dropped, without |
|-|-|-|-|-|
| One instrument moved 10 cm | 0 | 486 | 5 | 22 |
| All an eighth wider | 53 | 897 | 101 | 178 |
| All an eighth closer | 0 | 1161 | 0 | 188 |

A duplicate is tried at one free spot beside each instrument that's played within 8 s of the trouble. Where a walk is in a player's way, the instrument at each end of it is also tried beside the other, however long the rest is. A better spot may exist. Each trial is a full search, so on 400 bars they took 6 to 15 seconds in Chromium, and the page is slow meanwhile.

## What's proved

These are about the values that the page works out. That the forms pass on the right passage, bar and player, and that the page draws and prints the results rightly, is only tested. Undo, Redo, New and Open replace the whole piece, so the rules on edits don't cover them. The proofs don't rule out a panic.

**Time** (tempo.stet, clock.stet, score.stet, problem.stet and tour.stet)

- Each bar has the meter of the latest mark. Each beat has that mark's tempo, or in a gradual change, the rounded tempo that's described above. Setting or removing a mark leaves the others alone.
- Each passage starts and ends when its bars, its beats and the tour's marks say. A beat's length is rounded up to a whole microsecond.
- The beats that are worked out for a passage's name are in their bars, and give the same start and end. That every name on the page uses them is only tested.
- The bar and the beat that are found for a moment of the piece are those that are sounding then.

**Pins and edits** ([tour.stet](site/src/rules/tour.stet))

- Every pin names a player who exists, and no two passages have the same id.
- Adding, renaming or removing a player leaves everyone else's pins with the same person.
- Pinning, saving, splitting or deleting a passage changes no other passage, apart from respelling its instrument. No other edit changes a passage or a player.
- Deleting a passage changes no hall, tempo, player or limit. Saving one leaves an instrument on every spot that had one.
- A split gives two halves that meet at the chosen bar line, each with the passage's instrument, sticks, hands and pin, and marked as coming from the same passage. Under any tempo marks, they sound for just the passage's time, with no gap or overlap. No hall changes.
- A save that only corrects capitals gives that instrument its new spelling in every passage and hall, and changes no bar, pin or place. Which saves count as corrections, which spelling they get, and that the sharing stays the same are only tested.

These are about what's entered. Any edit, even a split, can change who plays the other passages, and which are covered.

**Learned parts** (tour.stet and [changes.stet](site/src/rules/changes.stet))

- Keeping gives each passage the learner that the plan has for it, or none, and forgetting clears the record. The record names only passages and players that exist.
- A split gives both halves the passage's learner, or none, and changes no other passage's. Deleting a passage takes just that one out of the record. Removing a player takes out just theirs, and leaves everyone else's with the same person. No other edit changes the record.
- The changes are just the passages whose player differs from the record, once each and in playing order. Each player's part is what they learned, with those changes made.
- The lines that a printed part is drawn from are the passages that its player has or learned, once each and in playing order.

**Any plan** ([promises.stet](site/src/rules/promises.stet)). The search only proposes one, and [plan.stet](site/src/rules/plan.stet) checks each entry as it goes in. It's proved that a plan which passes those checks keeps these promises:

- Each passage is exactly once in one player's list, or else exactly once among the uncovered.
- Nobody needs more than two hands at any moment, and no hand plays two passages at once.
- Each passage is played on the instrument that it names, from a spot within reach.
- One player's two passages at once are played from one spot. Two players who are playing share neither an instrument nor a spot.
- Between any two moments of playing, nobody has further to go than the pace allows.
- A hand that needs different sticks has the changing time, on top of the straight walk between its two passages. That includes one-handed passages.
- A pinned passage is never given to another player, though it may be left uncovered.
- The checks refuse no passage, and no pair of passages, that those rules allow, with each distance rounded up to a centimeter. One more check makes sure that a player can stand still for each stick change. That it refuses nothing playable is only tested.

**The search** (search.stet and options.stet)

- However soon it stops, a passage is uncovered only if it can't be added to the plan as it stands, for any player, hand or standing spot.
- Only other pins can be in the way of a pinned passage, and only pins or other learned passages in the way of a learned one.
- A learner loses a passage only if it's pinned to someone else, its instrument is missing, or such passages are in the way of each of their hands and spots for it.
- The standing spots include one within reach of each instrument, and none twice. Finding those between neighbors is only tested, and so is all that concerns a learned passage's spots from a shorter reach.

None of that rules out a different plan that covers more, leaves less time unplayed, or keeps a pin or a learned passage that this one loses. "No other sharing does better" is only tested.

**The routes** that the timeline, the platform and the parts are drawn from ([route.stet](site/src/rules/route.stet) and promises.stet)

- The routes and the uncovered list hold each entered passage exactly once, and nothing else. A route has its own player's passages, in the order that they begin.
- Each walk leads from the last passage's spot to the next, at the entered pace, while that player isn't playing.
- A hand that needs different sticks has a whole change, between its last passage and its next, and clear of all that player's walks.

**Duplicates** (duplicates.stet)

- A trial succeeds just when somebody plays the duplicate, and the search finds a better plan with it than without it, and than with an empty stand in its place.
- Its figures are exactly how many more pins that plan keeps, and how many more passages it covers.
- Of two spots that help, the later wins just when it gains more, or as much with fewer changes.

Each trial runs the page's usual search, which may be cut short. So a trial that fails doesn't prove that the duplicate couldn't help.

## What's checked as the page runs

- A piece that's opened or read from the browser has to keep the rules on pins, ids and learners, or it isn't read. If that's the browser's copy, the page says so and offers it as a download. One from the page's first version has any pin to a missing player released.
- A pin to a missing player is refused as it's set, which ends that edit and changes nothing.

## What's only tested

- That no sharing does better whenever the search says so, even in time unplayed, with or without learned parts, and that time never outweighs a pin or a passage. On generated pieces of up to eight passages and one to four players, it's compared with a try-everything [model](site/src/rules/model.tests) that shares none of its code. On longer ones it's only compared with itself: given more time, with an uncovered passage pinned, or before part of its plan was pinned.
- That all that was split from a passage counts as one, and that a half is played if it can be fitted in beside all that comes before it. That's compared with the model too, with up to three splits. That the form keeps a half with its passage is only tested as well.
- That no pin is lost when all of them could be kept. The proof only says that another pin is in the way, from the spot and the hand that the search gave it.
- That keeping moves and drops nothing, and that learned parts cost no pin. Both are tried on busy pieces with clashing pins and a hurried search.
- That kept parts can be played as they were with any longer reach, and that in other layouts it upsets no more of them.
- That splitting takes no passage from its learner in the hall where the parts were kept, on busy pieces and on 400 bars. A pinned half that now fits can still do so. Which numbers the form refuses and its wording are only tested too.
- That after a change of layout, the 400-bar pieces drop no more learned passages than they would if each were pinned to its learner, and move none unless they drop fewer.
- The wording of the changes and their reasons, the marks on the timeline and in the parts, and the Tour tab's figures.
- What the parts print. Every line's instrument, sticks, walk, change and spare time, and when a free hand changes, is [read back](site/src/views/parts_read_back.tests) for pieces of 120 and 180 passages, and for some with many splits. After a detour, the spare time is only checked not to be too much, apart from two cases that were worked out by hand.
- That no needless stick change is shown, and that the moving figures keep to the pace and hold the right sticks.
- That the check for a stop passes a part just when the model can place its changes.
- That each hall has all the piece's instruments, and that after any cut the rest of the plan can be played as it was.
- Which duplicates are tried, that each offer has the best spot that was tried, and the offers' order and wording.
- The reasons for impossible moments, and that no two instruments have the same label.
- The rest of what the page draws, the forms, dragging, double clicks, undo, saving, and two tabs at once.

## The code

In site/src, rules/ has no vars or views, state/ has what the page remembers, and views/ draws it.

The page uses Stet's look, icons, data table, dialogs, toasts, tabs, menus, tooltips, shortcuts, combobox, file button and undo. It leaves out extra/zoomable, since a drag here moves an instrument or the playhead and the timeline zooms in one direction only; extra/sortable, since passages are ordered by their bars; and extra/panes, since the platform takes the height that the timeline leaves. A running part is a list and not a data table, because it has directions between its lines and mustn't be sorted.
