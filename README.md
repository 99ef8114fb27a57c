# Golf Bag Gap Finder

A web page for a club fitter and a member. It draws the flight of every club in a bag, marks the
distances that are left uncovered or covered twice, and suggests swaps that close the widest gap.
It has no server, and keeps its fittings in the browser. It's written in Stet, whose pages are
experimental, and it has been tried only in Chromium.

1. Choose **New fitting**, and enter how far the member carries three familiar clubs. Or play with
   the sample member. To price what follows, make the bag match what the member owns, and press
   **These are the member's clubs**.
2. Pick a club, and change its head, shaft, loft, length or weight. The fairway redraws, and the
   gauge shows how heavy the club will feel. If the member hits it, **Record** the distance. If
   they won't part with it, tick **Lock this club**.
3. Point at a suggestion to preview it, and **Apply** it. Undo takes back any change to a fitting.
4. Open the **Build sheet**, add any notes, and print it. Nothing else is printed while it's open,
   and long notes run on to more sheets.

```sh
stet run --watch                 # serves the page
stet prove --thorough            # proves the rules
stet test --thorough --scripts   # runs the tests, some of them in Chromium
```

## The rules

These are proved for every input, in site/src/rules, apart from what each says is only tested.

**The bag**

- **The bag never exceeds the chosen club count,** and one of its clubs is always the putter.
  Only choosing a count changes the count. A lower one takes out no more clubs than it must, and
  leaves the rest as they were. A count is refused just when it has no room for the locked clubs and
  the putter (bag.stet, fitting.stet).
- **No head is bent beyond its allowed range,** whether by hand or in a suggestion. That's never
  more than 2° from its stock loft, and a bonded wood isn't bent at all (club.stet).
- A new bag has 14 clubs, and holds the three familiar ones. If some of them share a name, it holds
  one of those (fitting.stet).
- Adding, taking out, rebuilding or matching clubs is done whenever the bag can take it, and
  touches no other club. The member's name, ease and notes change just when they're set
  (fitting.stet).
- Making a club longer always raises its swing weight (balance.stet).

**Locks**

- **No suggestion, however out of date its card, and no change of count ever takes out or alters a
  locked club** (fitting.stet).
- A club is locked only by hand, and stays so until it's unlocked or its name leaves the bag. The
  putter is never locked. Locking changes no club, measurement, own club or budget (fitting.stet).
- A lock rules out only the swaps that would take out or alter that club (swaps.stet). That the next
  best cards take their places is only tested.

**Distances**

- **A measured distance is never overwritten by an estimate.** A distance that's recorded for any
  club but the putter is always taken, and that build then carries exactly that far. Only entering
  another distance for that build alters it, and only forgetting it removes it (player.stet,
  fitting.stet).
- **Once an iron has been measured, recording or forgetting a fairway wood or a hybrid never changes
  an iron's or a wedge's carry.** In the same way, once a wood has been measured, no hybrid or iron
  changes a wood's or a driver's, and once a hybrid has, no wood or iron changes a hybrid's. Every
  club has some measurement to draw on. Which family is borrowed, and how the measurements that
  count are blended, are only tested (player.stet, fitting.stet).
- **The same measurements give the same estimates,** in whatever order they were entered
  (player.stet).
- Where several builds of one club have been measured, they're ranked for each estimate with no
  ties. The very build that's being estimated comes first. For a stock club of another name, a
  head's stock build comes before any trial of that head (likeness.stet). That the estimates follow
  this ranking is only tested.
- **Just the right yards are found to be uncovered or covered twice,** as "What the brief left open"
  defines those. Every club but the putter lands once, at its own carry. No yard is in two uncovered
  stretches. Clubs that are said to double up really do, and the count of such pairs is right. The
  list of gaps misses none, makes none up, and starts with the widest (gaps.stet, coverage.stet).
  Adding up the uncovered yards, naming the clubs at a gap's ends, and each club's "Gap below" are
  only tested.

**Suggestions**

A search proposes swaps, and a proved check is run on each, both before it's offered and when it's
applied. Of the swaps that the bag can take, it drops just those that break a rule here or touch a
locked club (swaps.stet, advice.stet, fitting.stet). That the search finds any, or good ones, is
only tested.

- **A suggested swap narrows the gap that it names,** to just the width that it promises. It opens
  no new gap as wide, gives up neither the longest shot nor the shortest, and touches no other club.
  Applying a fresh card always does all that. One that has gone out of date either still does all
  that or does nothing.
- Once there are own clubs, **applying a suggestion changes the total by just its charge, and never
  raises it to more than the budget,** even if its card has gone out of date. A new head that it
  brings in gains at least 3 yards. When the page blames the budget is only tested.
- **No card brings in a head that has to be bought, in a build that hasn't been hit, where a bend of
  the member's own head of that name does as well,** as "Own clubs, prices and the budget" defines
  that. A stale card that would does nothing. That the own head gets the card instead is only
  tested.
- A head that a suggestion brings back from home is the member's own club, bent to the card's loft.
  That bending leaves its shaft, length and weight alone is only tested.

**Prices**

- **The total is the sum of the clubs' prices, and never includes buying a head that the member
  owns.** It depends only on the own clubs and the clubs in the bag. Jobs and the prices of
  alterations are as listed below, and an own club is left at home just when its head isn't in the
  bag (pricing.stet). The prices of new clubs are only tested.
- **Only pressing "These are the member's clubs" changes the own clubs,** and only setting the
  budget changes the budget. Add a club brings an own head back in the member's build
  (fitting.stet). That the Head list does too is only tested.
- A head that was left at home is never passed over because another could be bent to its loft
  (advice.stet). That it then gets a card is only tested.

**Members**

- A change goes to the open fitting, and to no other. Choosing a member opens that one, and changes
  no fitting. Deleting takes out just the fitting that was named, unless it's the only one or has
  since been changed, and if another member is open they stay open (book.stet).
- **No member is deleted until a dialog has been confirmed** (site/src/app.stet), and no other
  change shortens the list of members (book.stet). This proof rests on Stet's experimental model of
  pages. That the dialog names that member, and that the page never replaces the whole list, are
  only tested.
- **Undo and Redo never take a member away, and change no fitting but the open one.** They change
  that one only if it's just as the step left it. A deleted member comes back to their old place,
  and is opened (book.stet).
- **One damaged fitting hides no other.** What's proved is the last step: once the saved fittings
  have been found and read, all the good ones open, in the same order. The member who was open stays
  open if theirs is good, and otherwise the first opens. If any is good, the text of the damaged
  ones is kept, and no later change alters it (book.stet). Finding and reading them is only tested.

**Where the proofs stop.** They don't cover a call that panics or never ends, and it's only tested
that a flight always lands. They take each estimate as it comes, sensible or not. They end where a
view takes over, so it's only tested that a control asks for the right change, and that the page
shows the answer that it was given. The rules on what may change a fitting leave out Undo, Redo and
a reload: that those bring back the right clubs, locks, measurements and prices is only tested.

**Checked at run time.** Saved fittings are checked as they're loaded, for the club count, the bends
and the other rules on their types. One that breaks a rule counts as damaged.

**Only tested.** The values of flights, estimates and swing weights, the warning about measurements,
which unlocked clubs a lower count takes out, which make way for the familiar ones, how an added
club is built, saving and loading, the steps that Undo keeps, when what's typed in a field is
entered or dropped, what Ctrl+Z does there, and all that the page draws, says and prints.

- Any three clubs from each of four whole bags give the rest to within a tenth. Drivers aside, they
  never have a stock club outcarry one of its family and kind of head that has less loft. Two of
  those bags are commonly quoted tour averages, to which the flight model was tuned, and two are
  made up, as the catalog is. Nothing has been compared with real fittings, so an estimate is a
  reason to try a club and not a promise.
- The sample's build sheet fits one sheet of A4 or Letter, even with every club adjusted. The tests
  measure its height in the print layout, and don't see where a browser breaks its pages. It still
  fits with three jobs, whether every own club is adjusted or every one is measured. A sheet with
  prices is set in smaller type for that, and a long enough list of measurements runs on.

## Own clubs, prices and the budget

**These are the member's clubs** records the bag as it stands as what the member owns, in place of
any earlier record. Until then a fitting has no prices and no budget. Both belong to one member, are
saved, and can be undone. Each club is compared with the own club that has the same head:

| Job | When | Price |
|-|-|-|
| Keep | It's built just the same. | $0 |
| Alter | It's built differently. | The sum of: loft $8, or free on an adjustable head; shaft $60; length $15, or free with a shaft; added weight $5 |
| Buy | The member doesn't own that head. | Driver $450, fairway wood $280, hybrid $220, iron or pitching wedge $140, wedge $160, putter $200 |

- An own club whose head isn't in the bag is left at home, at no charge. When its head comes back by
  Add a club, the Head list or a suggestion, it has the member's own build, apart from a bend that
  the card names. So another measured build of that head isn't suggested until the head is back.
- The build sheet's table gives each club as it's to be when finished, so "Finished added weight"
  includes any that the head already has. The jobs above it say what's to change, from what to what.
- Before is the own clubs and after is the bag, both with the current measurements and ease.
- The budget is whole dollars, or blank for none. Any other entry is refused with "Enter whole
  dollars from 0 to 9999.", and the old budget is kept. Recording the clubs again keeps it too. A
  change by hand may go over it, and the page and the sheet then say by how much.
- Once there are own clubs, suggestions pass over a swap that raises the total and leaves it above
  the budget, and one that brings in a head that's neither owned nor in the bag to gain under 3
  yards. The page blames the budget only if there's no card, and there would be one without it. It
  then says "No swap within the budget was found. Changing a length, shaft or weight by hand may
  still narrow this gap."
- No card brings in a head that has to be bought, if bending the member's own head of that name
  would leave the gap no wider and could itself be suggested. That goes for an own head in the bag
  or at home, at any loft in its range, with the same club making way. The card offers the own head
  instead, at the loft that leaves the narrowest gap. If another card already bends that club, only
  the better of the two is shown. A build that the member has hit may still be offered, and so may a
  bend of a new head that's already in the bag.
- A fitting with own clubs takes nearly twice the room in the browser's storage. A version of the
  page from before prices opens it, but drops its own clubs and budget at the next save.

## Entering a carry or a budget

A measured carry or a budget changes only when the fitter enters it, forgets it, or undoes or redoes
that very step.

- Enter, Tab or a click elsewhere enters what's typed in a measured carry or the budget. So does
  leaving the browser's window or tab. The Record field is entered only by Enter or its button.
- Clicking or tapping the member menu or **New fitting** drops it instead. The field shows its old
  value, and the page says "An unfinished entry was dropped." Text that's the same as the old value
  isn't an unfinished entry.
- A reload drops it without a word, and so does another tab's opening another member, or changing
  that very value.
- In a measured carry, the Record field or the budget, Ctrl+Z drops what's typed there and not yet
  entered, and does no more. With nothing to drop, it does what Undo does. Ctrl+Shift+Z does what
  Redo does, and leaves what's typed, unless it changes that very value. The browser's own Undo and
  Redo, as in its Edit menu, never change these fields.

## Locked clubs

**Lock this club** is on the workbench for every club but the putter. A locked club has a padlock in
the rack, where a screen reader calls it "7-iron, locked". No suggestion, however out of date its
card, and no change of count ever takes out or alters a locked club.

- Suggestions pass over any swap that would take out, bend or rebuild a locked club, and the next
  best take their places. If there's no card and some club is locked, the message ends with "Locked
  clubs are left alone.", whether or not a lock is the reason.
- A lower count takes out clubs only from among those that aren't locked. A count that's too low for
  the locked clubs and the putter is refused: nothing changes, and the page says how many to unlock.
- Changes by hand work on a locked club as on any other, including Take out and Match all. The lock
  lasts while the bag has a club of that name, and a name that comes into the bag starts unlocked.
  So stepping through the Head list past another name, as with the arrow keys, drops the lock, even
  if it ends on a head of the same name.
- Locks belong to one member, are saved, and can be undone. The sample, new fittings and those saved
  before there were locks start with none. A version of the page from back then drops them at its
  next save.
- A lock changes no estimate or price, and isn't on the build sheet.

## Which measurements an estimate uses

Of the three families fairway woods, hybrids and irons, an estimate draws on just one, as if the
other two hadn't been hit. It's the first in this list that has a measurement:

- **For a driver or a fairway wood:** woods, hybrids, irons.
- **For a hybrid:** hybrids, irons, woods.
- **For an iron or a wedge:** irons, hybrids, woods.

The pitching wedge is one of the irons. Measured drivers and wedges count for every club. The rule
has a limit: a family with no measurement borrows another's, and estimates can still come out of
order when the measurements that count disagree. The warning about measurements looks at every one,
whether or not it counts.

Among the measurements that count, a club draws on a build of its own name, such as "7-iron", if
there is one. Otherwise it blends the measured names on either side of its loft. Where several
builds of a name have been measured, it draws on just one, as if the others hadn't been hit:

- **A club of that name** takes the one with its head, then its shaft, then the nearest loft and
  length.
- **Another club of that family** takes the one built most like itself: its kind of head, then its
  shaft, then the nearest settings. Settings are bend, length and added weight, counted together in
  steps of their sliders.
- **A club of another family** takes the one nearest to a stock build: the stock shaft, then the
  fewest steps. Of two as near, it takes the one with less loft. Every head has a stock build, so a
  trial of a stock 9° driver guides the woods in place of a 10.5° one.
- **Any tie that's left** goes to the build nearest the club in shaft weight, then in loft, then in
  added weight. After that it goes to the first head and shaft in the catalog, and then to the
  strongest, shortest and lightest.

This rule has a limit too: a name that was measured in only one build speaks for all its builds,
even if that one was only tried.

The order of entry never changes an estimate. It may still decide between equally good suggestions,
and which measured build is offered to go back to. Of two familiar clubs of one name, a new bag
holds the later.

## What the brief left open

- Distances are whole yards of carry, from 15 to 350, in still air at sea level. Any other entry is
  refused with "Enter whole yards from 15 to 350.", and the old distance is kept.
- A club covers its carry and the yards that the member can ease off, which are 18 unless the
  fitter changes that. The rest of a gap is uncovered. Nothing short of the shortest club counts.
- Neighboring clubs nearly always overlap a little, so a stretch is marked as covered twice only
  when two clubs land within a third of that ease of each other. Only neighbors count as a pair, so
  three clubs that land together are two pairs.
- A measurement belongs to the exact build that was hit. Change the club and it gets an estimate,
  while the measurement stays in the list and as a flag on the fairway. Change it back and the
  measurement applies again. The three familiar clubs are taken to be stock builds, and a fitting
  always keeps at least three measurements. Ones that don't fit together are kept, with a warning.
- The club count is from 2 to 14. Lowering it takes out the clubs that will be missed least, and
  names them. It goes by spacing, and spares a club for being locked, but not for being the driver
  or for being measured. A bag has at most one club of each name, such as one sand wedge.
- A suggestion may leave more yards uncovered in all, since it promises only to narrow the gap that
  it names and to open none as wide.
- With or without own clubs, an untried head is passed over if the bag's club of that name bends to
  the same loft, and that narrows the gap too. That's only to save a purchase, so a head that was
  left at home is never passed over for it.
- Apply does nothing if its card moves while it's being pressed.
- Undo goes back up to 200 steps. All that's done with one slider or field is one step, until the
  focus moves on.
- Starting a fitting, or opening another member, leaves nothing to undo or redo. Choosing the member
  who is already open, or closing the New fitting form unused, clears nothing.
- A deletion is a step too. Undo brings that member back and opens them, and there's then nothing to
  redo. It can go on to the steps that came before the deletion.
- When Undo or Redo takes the workbench's club out of the bag and puts another in its place, the
  workbench shows that other club.
- Every tab shows the same member. A change in one tab clears Undo in the others, and a reload
  clears it too.
- A name and notes are saved as they're typed, but a name is never left blank.
- A browser that's killed may lose up to a minute of changes, since the fittings are kept in its
  local storage.

## Saved fittings that are damaged

The fittings are JSON in the browser's local storage, under the key `fittings`.

- **If some can be read,** those open, and the page says how many couldn't, as in "1 saved fitting
  couldn't be read." From the next save on, each damaged one is a string in that JSON's `unread`
  list. Repair it there and reload, and it rejoins the members, at the end. The message stays until
  every one has been repaired, or taken out of `unread` by hand. A version of the page from before
  that list would drop it at its next save.
- **If none can,** the page shows the sample and says so. At the next save, the whole text is copied
  to the key `fittings.unread`, or if that's taken to `fittings.unread.2`, and so on.

If the JSON itself is broken or cut off, fittings are found by their start, `{"member":`, as the
page writes it. So the count can be off, and another member may open, where damage hides or fakes
the border between two of them.

## The code

site/src/rules has no vars or views. site/src/shop.stet has the saved state and Undo, and
site/src/views has a file for each part of the page, with its styles and tests beside it.

The page uses Stet's look, data tables, dialogs, menus, tabs, toasts, tooltips, shortcuts and
icons. It leaves out the combobox, since a few dozen heads are quicker to pick from a grouped
`<select>`, and extra/zoomable, since the fairway is redrawn to fit a phone. It leaves out
extra/undo, which can't drop what there is to redo and keep what there is to undo.
