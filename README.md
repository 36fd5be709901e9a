# Sharing Out the Percussion

A web page that divides a score's percussion among the players on tour. It allows for walks between instruments, stick changes and each hall's layout. It has no server, and keeps your piece in the browser. It's written in Stet, whose pages are experimental.

    stet run --watch    # serves the page
    stet test           # runs the tests
    stet prove          # proves the claims

## Using it

The first visit shows an invented piece, with three players and three halls. **New** starts your own.

1. Under the timeline, enter the **passages**, the **tempo** marks, the **players** and the **halls**.
2. Drag the instruments into place on tonight's platform, or move them with the arrow keys. The passages are shared out again after each change.
3. Press play, or drag along the timeline, to watch the players walk, change sticks and reach two neighbors together.
4. Each **impossible moment** says what stops each player. Ask whether a **duplicate** would help, and add one that does.
5. Click a passage to **pin** it to a player. **Print parts** starts each player's running part on a new sheet.

## The rules

- Every passage goes whole to one player, or is listed as uncovered. As many as possible are covered.
- A passage needs one hand or both. A player can play two one-handed passages at once, from a spot that has both instruments in reach. Two players never use one instrument or one spot at once.
- A player stands behind an instrument or between two neighbors, and stays there until the passage ends. "No other sharing does better" means from those spots, so a near miss may yield to a small move of an instrument.
- Between two passages there has to be time for the walk, plus a stick change if a hand needs different sticks. A free hand can change while the other plays.
- Walks are straight lines at the entered pace. They don't go round instruments, so enter a slower pace for a crowded platform.
- Time follows the tempo marks. An accelerando or a ritardando moves evenly, a bar at a time. Repeats have to be written out.
- A pinned passage never goes to anyone else, and comes before all that aren't pinned. If two pins clash, one is uncovered. Pins hold in every hall, and duplicates belong to one.

## What's proved

The search only proposes a plan, and [plan.stet](site/src/rules/plan.stet) checks each entry as it goes in. For any plan, that file and [promises.stet](site/src/rules/promises.stet) prove that:

- Each passage is exactly once in one player's list, or else exactly once among the uncovered.
- Nobody needs more than two hands at any moment.
- Between any two moments of playing, nobody has further to go than the pace allows.
- If two of a player's passages need more than two hands between them, different sticks get their changing time.
- A pinned passage is never given to another player.
- A passage is uncovered only if none of the ways offered for it can be added. For a pinned one, only other pins can be in the way. Listing those ways is only tested.

It's also proved that every entered passage reaches the planner once, that each bar begins as the last one ends, that a bar has the tempo of the latest mark (or, in a gradual change, one between that and the next), and that a beat's length is right to a microsecond.

## What's only tested

- Turning a passage's bars and beats into its start and end, and the steps of a gradual change.
- That the search covers as much as can be covered. It's compared with trying everything on small generated pieces. On a very dense piece it may stop early, and then the page says so.
- Reach, sharing an instrument, and stick changes between one-handed passages. These are checked for every entry.
- That the moving figures keep to the pace and hold the right sticks.
- The reasons for impossible moments, and the advice on duplicates. A duplicate is tried at one free spot beside each instrument that's played near the trouble, so a better spot may exist.
- What the page draws and prints, the forms, dragging, undo and saving.

## The code

In site/src, rules/ has no vars or views, state/ has what the page remembers, and views/ draws it.

The page uses Stet's look, icons, data table, dialogs, toasts, tabs, menus, tooltips, shortcuts, combobox, file button and undo. It leaves out extra/zoomable, since a drag here moves an instrument or the playhead and the timeline zooms in one direction only; extra/sortable, since passages are ordered by their bars; and extra/panes, since the platform takes the height that the timeline leaves. A running part is a list and not a data table, because it has directions between its lines and mustn't be sorted.
