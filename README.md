# Sharing Out the Percussion

This web page is for the stage manager of an orchestra that tours with fewer percussionists than a piece usually takes. You enter the score's passages and each hall's layout, and it shares the passages among the players, allowing for their walks and stick changes. It shows what nobody can play and why, tests whether a duplicate instrument would help, and prints each player's part.

It has no server, and keeps your piece in the browser. It's written in Stet, whose pages are experimental.

## Getting started

Run this in the project's folder, and open http://127.0.0.1:8080.

    stet run --watch

The first visit shows an invented piece, with three players and three halls. Press play, or drag along the timeline, to watch the players walk, change sticks and reach two instruments together.

### An example

1. Choose **New**, and then **An empty piece**. Under **Piece and players**, remove Player 3, which leaves two.
2. Under **Passages**, press **Add a passage** for each of these rows. Pick the instrument from the list that appears as you type, since that fills in its usual sticks.

   | Instrument name | From bar | To bar |
   |-|-|-|
   | Snare drum | 1 | 8 |
   | Cymbal | 1 | 2 |
   | Snare drum | 5 | 8 |

3. The page says "2 of 3 passages covered", and lists one impossible moment:

       Snare drum, bars 5–8
       Player 1 has too few hands free while playing Snare drum.
       Player 2 can’t use it while someone else is playing it.

4. Press **Would a duplicate instrument help?** The answer is "Another Snare drum beside Snare drum covers 1 more passage." Press **Add it**, and the page says "Every passage is covered".
5. Press **Print parts**. Player 2's sheet has these lines:

       1–2  Cymbal · soft mallets, both hands
            Change to snare sticks, walk 1.4 m (2.1 s to spare)
       5–8  Snare drum · snare sticks, both hands

### With a real piece

Enter its **Tempo** marks and its **Halls** too, and drag the instruments into place on tonight's platform, or move them with the arrow keys. The passages are shared out again after each change. Click a passage on the timeline to **pin** it to a player, or to **split** it at a bar line.

Once the players know their parts, press **Keep these parts**. Every hall is then shared as near to them as it allows, and the **Tour** tab shows how each one fares. **Download** saves a copy of the piece, which **Open** reads back.

Read the [limits](#limits) before you rely on the answer for a long piece.

## The rules

### What a player can do

- Every passage goes whole to one player, or is listed as uncovered. Each impossible moment says what stops each player.
- A passage needs one hand or both. A player can play two one-handed passages at once, from a spot that has both instruments in reach.
- Two players never play on one instrument or from one spot at once, though one who is resting may still be standing there.
- A player stands only behind an instrument or between two neighbors, as far back as the reach allows, up to 70 cm. They stay there until the passage ends.
- Between two passages there has to be time for a straight walk at the entered pace, plus a stick change if a hand needs different sticks. A free hand can change while the other plays, but nobody changes while walking, since sticks lie on trays.
- A pinned passage never goes to anyone else, in any hall. If two pins clash, one is uncovered.

### Time

- Time follows the tempo marks. A new mark keeps the meter that's in force at its bar, and the form shows that, unless you've typed a meter since the last mark was set.
- An accelerando or a ritardando moves beat by beat, along a straight line from its mark's downbeat to the next mark's. Each beat goes at the line's tempo at its middle, rounded toward the earlier mark to whole beats a minute. So one bar of 4 from 120 to 60 goes at 113, 98, 83 and 68. The tempo on show is the sounding beat's.
- A beat that a bar doesn't have counts as its last, and the passage is named and printed with that one. What was entered is kept, and comes back with its meter.

### Which sharing is chosen

The search prefers these, in order, and each only settles a tie in those before it.

1. Fewer pins are uncovered.
2. Fewer learned passages are uncovered.
3. Fewer learned passages go to another player.
4. Fewer passages are uncovered in all.
5. Less time goes unplayed, to the microsecond.
6. The sharing is calmer, with less walking, changing and hurrying.

The verdict says how certain the first five are, and never that a sharing is the calmest.

| The page says | The Tour tab says | What it means |
|-|-|-|
| "No other sharing does better" | "Complete" | All five are certain, for players on the standing spots above. |
| "Only the time is in doubt" | "Time in doubt" | The first four are certain. |
| The search was "cut short" | "Cut short" | A better sharing may exist. |

### Duplicates

- A duplicate belongs to one hall. It's numbered, as in "Triangle 2", and skips a number that's already another instrument's name.
- It's tried at one free spot beside each instrument that's played within 8 s of the trouble. Where a walk is in a player's way, the instrument at each end is also tried beside the other, however long the rest is. The trials keep to any learned parts.
- It helps just when somebody plays it, and the plan is better than without it and than with an empty stand in its place, which would also give the players new spots. Better means fewer pins uncovered, or as many pins and fewer passages uncovered.
- Each instrument's spot is chosen, and the offers are ordered, the same way. Of spots that gain as much, the one with the fewest changes to the learned parts is offered. An offer that saves pins gives both figures, since it may cover fewer passages in all.

### Learned parts

- **Keep these parts** records who plays each passage tonight, in place of any earlier record, and moves and drops nothing in that hall. An uncovered passage is learned by nobody. The record holds in every hall, and is saved and downloaded with the piece, until you **Forget the learned parts**.
- The record also notes each passage's spot and hand, and the reach. They bind nobody, and give the search a plan to start from.
- Kept parts stay playable with any longer reach, in every hall where they could be played with the reach that they were kept with. That's because a learned passage may also use that reach's spots, and its own kept spot if some shorter reach would put a player there. An older record has no reach, so it has only its own spots.
- Nobody loses a learned passage unless a pin, another learned passage or a missing instrument is in their way.
- Learned parts never cost a pin that sharing afresh would keep. If they can be played just as they were kept, and lose no more pins than sharing afresh, they stand, even if the search finds a way to save another pin by upsetting them. That only arises when the search afresh is cut short, and the verdict then says "cut short".
- A passage keeps its learner through any edit or pin. A new one is learned by nobody, and a deleted one leaves the record. A record that has lost all its passages is still a record, so everything that's played counts as added.
- A change is a passage whose player differs from the record, counting nobody as a player. Another hand, spot or duplicate isn't one. The changes are listed in playing order and marked on the timeline.
- A passage that's moved or dropped says what stops its learner. That reason names only a pinned or a learned passage, so it can differ from its reason as an impossible moment.

### Splitting a passage

- **Split at bar** takes the first bar of the second half, from the passage's second bar, which is suggested, to its last. Anything else is refused, with "Choose a bar from 34 to 37." or "Choose bar 2.", and leaves nothing to undo. A passage within one bar can't be split.
- The halves meet at that bar line, and the first is left selected. Both have the passage's instrument, sticks, number of hands, pin and learner. No other passage changes, and no instrument moves.
- The halves are shared out as two passages, in every hall. So one may be uncovered, or at the bar line a player may change hands or hand over to another. To hand over a pinned passage, release a half's pin or pin it to someone else.
- When sharings are compared, all that was split from one passage counts as one, unlike passages that were entered separately. It's uncovered if any half is, a lost pin if any pinned half is, and dropped if any learned half is. Otherwise it's moved if any half is. The time unplayed is that of the uncovered halves. The figures on show count each half, and so does the test of a duplicate.
- A half that can be fitted in is still played, though its passage counts as lost. A pinned half comes before all that's unpinned, and a learned half before all that's neither pinned nor learned.
- The verdict leaves out any sharing that would save passages by doing worse by such a half. Where making room for one has cost passages or time, it says that the time is in doubt, even on a short piece, since a sharing that plays a different pinned or learned passage might tie and leave less.
- A half stays a half through any edit or pin, even of its bars or its instrument. To make it count by itself, delete it and enter it again.

### Instruments and players

- No edit to a passage takes an instrument off a platform, since players may stand beside it to play others. So whatever could be played before a cut can be played after it. An instrument with nothing to play stays until you **take it off** under Halls, one hall at a time, and its standing spots go with it.
- If an instrument's only passage is given a new one, as when a name is corrected, the new one takes its places in each hall that lacks it.
- Saving a passage with its own instrument in other capitals respells that instrument in every passage and hall, and changes no bar, pin, place or assignment. A new passage, or one that's moved to another instrument, takes the known spelling, and the catalog's names keep theirs. If a file has one name in two spellings, those are two instruments, and typing the other's moves just that passage.
- Removing a player releases their pins, and leaves their passages learned by nobody.

### The printed parts and the Tour tab

- Each player's part starts on a new sheet. A stick change that can't wait for the rest before its passage is printed where it's made, with its bar and its hand.
- With learned parts, a line that its player didn't learn is marked "New tonight", and "Not tonight" takes the place of one that they learned and don't play.
- The Tour tab gives each hall's passages covered and its verdict. With learned parts, it adds the changes, and how many passages sharing afresh would cover with the same pins. Choosing a row makes that hall tonight's. The rows are worked out in the background while the tab is open, and one that's out of date says "Working…".

### Undo and two tabs

- Each edit is one step to undo, including a split, a respelling, and keeping or forgetting the parts.
- A double click on a button that removes, takes off, deletes or splits acts once. Every click on Undo or Redo counts.
- Two tabs share one piece. If the other has changed a passage since its form was opened here, the form says so, and replaces it only at a second save.
- If the other has changed or deleted a passage since you last selected it, edited it or typed its number, Split says so and splits nothing. A second try splits it as it's then shown.
- If the other has just changed tonight's setup, Keep these parts says so and keeps nothing. Offers of duplicates are withdrawn when that setup changes in any tab.

## Limits

### The search

The search has a fixed budget, so that the page stays quick, and **on a piece of real length it's usually cut short.** The plan still keeps every other rule, but an impossible moment may be possible, and its reasons only say what's in the way in this plan. These figures are for [random pieces](site/src/rules/long_pieces.tests) with three players and 20 instruments.

| Bars | Passages | Cut short | Only the time in doubt |
|-|-|-|-|
| 50 | 22 | 2 of 15 | 2 of 15 |
| 100 | 45 | 9 of 15 | 0 of 15 |
| 400 | 180 | 14 of 15 | 1 of 15 |

With over 30 times the budget, it covered no more at 50 bars, one more passage in one piece of 100, and one to three more in seven pieces of 400. It covered as many and left 1 to 19 s less unplayed in one piece of 50 bars, three of 100 and seven of 400.

- **A search that's cut short can lose a pin though all could be kept,** even after sharing the pins by themselves with 16 times the budget. Take the tests' `dense_tour(233, 20, 3)` with a reach of 1.5 m and a stick change of 4 s, and pin each covered passage to its player: Bass drum, bars 8–10 is lost. That happened on 2 of 280 such pieces.
- Without learned parts, each edit starts the search afresh, so it may miss a plan that could still be played. On pieces of 100 and 400 bars, 6 of 320 splits left more passages uncovered, and so did 2 of 320 cuts. Keeping the parts first protects them.
- In another hall than the one where the parts were kept, a search that's cut short may miss that a longer reach can still play them.
- An uncovered half adds a search. With 75 splits in 400 bars, an edit takes two to three times as long as it would if they were separate passages. Learned parts add little time, though a pin that stays uncovered can add a search afresh.

A new layout can still upset learned parts. These are the totals for the 1876 learned passages in the 15 pieces of 400 bars ([touring.tests](site/src/rules/touring.tests)).

| Layout | Moved, with learned parts | Moved, without | Dropped, with | Dropped, without |
|-|-|-|-|-|
| One instrument moved 10 cm | 0 | 486 | 5 | 22 |
| All an eighth wider | 53 | 897 | 101 | 178 |
| All an eighth closer | 0 | 1161 | 0 | 188 |

### The trials of duplicates

- A trial that fails doesn't show that the duplicate couldn't help, since its search may be cut short, and a better spot may exist. When the reach is short, the trials can miss a duplicate that has to be reached together with another instrument.
- A duplicate that only gives back a learned passage, in place of another passage, counts as no help.
- Each trial is a full search, so on 400 bars they took 6 to 15 seconds in Chromium, and the page is slow meanwhile.

### The platform

- Players use only their standing spots. With a reach of 1 m, two instruments 4.4 m apart are a walk of 4.4 m, though 2.4 m would do at full stretch. So a near miss may yield to a small move of an instrument.
- **Without learned parts, a longer reach can lengthen a walk** and make a passage impossible, since the players stand further back. Keep the parts before you raise it.
- Walks don't go round instruments, so enter a slower pace for a crowded platform. Any two spots count as different, however close they are, and an instrument changes hands in no time.
- A full or narrowed platform puts instruments on top of each other without a word.

### Entering and saving

- Repeats have to be written out, and a gradual mark does nothing until there's a later mark.
- A passage that's edited, even to another instrument, isn't marked as new for its learner.
- Halves that an older version of the page split count separately, since it didn't note what they came from.
- Choosing a hall is an edit, so it clears Redo, and another tab's Undo.
- Two halls can have the same name.
- If another tab deletes the selected passage, its split form can vanish without a message.
- A browser that crashes can lose the last minute's edits, so download a copy of your own.

## What's proved

`stet prove` proves these for every input. They're about the values that the page works out, and they don't rule out a panic.

**Any plan** keeps these promises ([promises.stet](site/src/rules/promises.stet)), since the search only proposes one, and [plan.stet](site/src/rules/plan.stet) checks each entry as it goes in.

- Each passage is exactly once in one player's list, or else exactly once among the uncovered.
- Nobody needs more than two hands at any moment, and no hand plays two passages at once.
- Each passage is played on the instrument that it names, from a spot within reach. One player's two passages at once are played from one spot, and two players who are playing share neither an instrument nor a spot.
- Between any two moments of playing, nobody has further to go than the pace allows. A hand that needs different sticks has the changing time on top of that walk.
- A pinned passage is never given to another player, though it may be left uncovered.
- The checks on a passage, and on a pair of passages, refuse nothing that those rules allow, with each distance rounded up to a centimeter. One more check makes sure that a player can stand still for each stick change, and it's only tested that this one refuses nothing playable.

**The search** keeps these however soon it stops ([sharing.stet](site/src/rules/sharing.stet) and options.stet). None of them rules out a different plan that does better.

- A passage is uncovered only if it can't be added to the plan as it stands, for any player, hand or standing spot.
- Only other pins can be in the way of a pinned passage, and only pins or other learned passages in the way of a learned one.
- A learner loses a passage only if it's pinned to someone else, its instrument is missing, or such passages are in the way of each of their hands and spots for it.
- The standing spots include one within reach of each instrument, and none twice. Finding those between neighbors is only tested, and so is all that concerns a learned passage's spots from a shorter reach.

**The routes** that the timeline, the platform and the parts are drawn from agree with the plan ([route.stet](site/src/rules/route.stet) and promises.stet).

- With the uncovered list, they hold each entered passage exactly once, and nothing else. A route has its own player's passages, in the order that they begin.
- Each walk leads from the last passage's spot to the next, at the entered pace, while that player isn't playing.
- A hand that needs different sticks has a whole change between its two passages, clear of all that player's walks.

**Time** follows the rules above for each bar's meter, each beat's tempo, and so each passage's start and end, with each beat rounded up to a microsecond ([tempo.stet](site/src/rules/tempo.stet) and clock.stet). The beats that are worked out for a passage's name exist and give the same times, and the beat that's found for a moment is the one that's sounding. Setting or removing a mark leaves the others alone.

**An edit** changes only what it should in what's entered ([tour.stet](site/src/rules/tour.stet)), though it can change who plays anything. Undo, Redo, New and Open replace the whole piece, so these don't cover them.

- No two passages have the same id, and the pins and the record name only passages and players that exist.
- Pinning, saving, splitting or deleting a passage changes no other, apart from respelling its instrument. Adding, renaming or removing a player leaves everyone else's pins and learned passages with the same person. No other edit changes a passage or a player.
- Deleting a passage changes no hall, tempo, player or limit. Saving one leaves an instrument on every spot that had one.
- A split gives the halves that its rules describe, and changes no hall. Under any tempo marks, they sound for just the passage's time, and no later edit changes which passage they came from.
- A save that only corrects capitals respells the instrument everywhere, and changes nothing else. Which saves count as corrections, which spelling they get, and that the sharing stays the same are only tested.
- Keeping gives each passage the learner that the plan has for it, and forgetting clears the record. Otherwise the record only gains a split's second half, and loses a deleted passage or a removed player's passages.

**The changes** are just the passages whose player differs from the record, once each and in playing order ([changes.stet](site/src/rules/changes.stet)). Each player's part is what they learned, with those changes made. It's printed from the passages that they have or learned, once each and in playing order.

**A trial of a duplicate** succeeds just when it helps by the rule above, going by the plans that the search finds ([duplicates.stet](site/src/rules/duplicates.stet)). Its figures are exactly how many more pins are kept and passages covered. Of two spots that help, the later wins just when it gains more, or as much with fewer changes.

Two things are checked as the page runs. A piece that breaks the rules on ids, pins and the record isn't read, and if it's the browser's copy, the page says so and offers it as a download. One from the page's first version has any pin to a missing player released. And such a pin is refused as it's set, which ends that edit and changes nothing.

## What's only tested

`stet test` tries the rest on generated pieces and on examples, including [the one above](site/src/readme.tests).

- **The verdict and the order of preferences** are compared with a try-everything [model](site/src/helpers/model.tests) that shares no code with the search. Its pieces have up to eight passages and one to four players, with or without learned parts. With up to three splits, it also checks how halves are counted and fitted in. On longer pieces the search is only compared with itself: given more time, with an uncovered passage pinned, or before part of its plan was pinned.
- **Pins** that can all be kept are kept on the [busy pieces](site/src/rules/pins.tests) that are tried with the default limits. That doesn't hold for every piece, as the limits above say.
- **Learned parts** are tried on busy pieces with clashing pins and a hurried search, where keeping them moves and drops nothing and they cost no pin. With a longer reach they can be played as they were, and in other layouts no more of them are upset. After a change of layout, the 400-bar pieces drop no more of them than if each were pinned to its learner, and move none unless they drop fewer.
- **Splitting** takes no passage from its learner in the hall where the parts were kept, on busy pieces and on 400 bars, though a pinned half that now fits can do so. After **a cut**, the rest of the plan can be played as it was.
- **The printed parts** are [read back](site/src/views/parts_read_back.tests) line by line, for pieces of 120 and 180 passages and some with many splits. That covers instruments, sticks, walks, changes and spare time, and that no needless change is shown. After a detour, the spare time is only checked not to be too much, apart from two cases that were worked out by hand.
- **Duplicates** are tested for which are tried, that each offer has the best spot that was tried, and the offers' order and wording.
- **The page itself** is only tested. That includes the reasons and all other wording, the names of passages, the marks, the Tour tab's figures, and that the moving figures keep to the pace with the right sticks. It also includes that each hall has all the piece's instruments with a label each, that the forms pass on the right passage, bar and player, and dragging, double clicks, undo, saving and two tabs at once.

## The code

In site/src, rules/ has no vars or views, state/ has what the page remembers, and views/ draws it. Start at [sharing.stet](site/src/rules/sharing.stet) to see how a night is shared out. Tests are beside the code, and whatever two files of them share is in helpers/. A change has to pass `stet prove --thorough`, and then `stet test --thorough --scripts`.

The page uses Stet's look, icons, data table, dialogs, toasts, tabs, menus, tooltips, shortcuts, combobox, file button and undo. It leaves out extra/zoomable, since a drag here moves an instrument or the playhead and the timeline zooms in one direction only; extra/sortable, since passages are ordered by their bars; and extra/panes, since the platform takes the height that the timeline leaves. A running part is a list and not a data table, because it has directions between its lines and mustn't be sorted.
