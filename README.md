# Golf Bag Gap Finder

This is a web page for a golf club fitter to use with a member. From how far the member hits three
familiar clubs, it draws the flight of every club in the bag, and marks the distances that are left
uncovered or covered twice. It suggests swaps that close the widest gap, prices the work, and prints
a sheet for the workshop. It has no server, and keeps its fittings in the browser.

## Starting the page

You need Stet, and node 22.15 or later. Run this in the project's folder, and open the address that
it prints:

```sh
stet run --watch
```

The page opens on a sample member, whom you can play with. Stet's pages are experimental, and this
one has been tried only in Chromium.

## The words used here

- A club's **carry** is how far it flies the ball, in still air at sea level. It's either measured
  or estimated. A **gap** is the stretch between one club's carry and the next.
- A club's **name** is what's stamped on it, such as "7-iron" or "Sand wedge". The shop stocks
  several heads for some names. A **family** is a group of names, such as the irons or the wedges.
- A **build** is one exact club: its head, shaft, loft, length and added weight. Loft is the tilt of
  the face, and changing it is called bending. A **stock** build has had nothing changed, and an
  **untried** one has no measured carry.
- The **own clubs** are the ones that the member already has, which prices are worked out from. One
  whose head isn't in the bag is **left at home**.
- A **card** is one suggested swap. It says what comes in, what makes way, and how much narrower the
  gap will be.

## One fitting, from start to sheet

This example fits a member called Ada. It runs as shown, and a test keeps it so.

1. Press **New fitting**, and type `Ada` for the member. Leave the form's three clubs as they are,
   which are a driver, a 7-iron and a pitching wedge. Type `200`, `130` and `100` for their carries,
   and press **Draw the flights**.
2. Make the bag match what the member owns. Ada owns just these clubs, so change nothing, and press
   **These are the member's clubs**.
3. Type `200` in **Budget**, and press Enter.
4. Look under **Close the widest gap**. The page says "No club lands between 71 and 100 yards, which
   leaves 71 to 82 uncovered." The first card is "Gap wedge 50° in, 5-iron out". That wedge carries
   about 85, takes the gap from 29 yards to 15, and is +$160.
5. Point at that card to preview its flight, and press its **Apply**.
6. Press **Build sheet**. It has one job, to buy "Gap wedge 50°, forged", and a total of $160. The
   widest gap is 29 yd before and 17 after, since another gap is now the widest. The uncovered yards
   are 11 before and 0 after, and the 5-iron is left at home.
7. Add any notes for the workshop, and press **Print**.

You can also change a club by hand at any point. Pick it in the rack, which is the row of the bag's
clubs, and change its build on the workbench below. The fairway redraws, and the gauge shows the
club's swing weight, which is how heavy it will feel. If the member hits it, type the carry and
press **Record**. If they won't part with it, tick **Lock this club**. **Undo** takes back any
change to a fitting.

## What's proved, and what's only tested

The main rules on the club count, bends, measured carries, gaps, cards, locks, totals, the budget
and deleting members are proved for every input. Each subject below says just which of its rules
those are, and names their files in site/src/rules.

The values of flights, estimates and swing weights are only tested. So are the search for good
swaps, saving and loading, and all that the page draws, says and prints.

The proofs have these limits:

- They take each estimate as it comes, sensible or not.
- They end where a view takes over. It's only tested that a control asks for the right change, and
  that the page shows the answer that it was given.
- The rules on what may change a fitting leave out Undo, Redo and a reload. It's only tested that
  those bring back the right clubs, locks, measurements and prices.
- They don't cover a call that panics or never ends. It's only tested that a flight always lands.

## The rules

This is the only record of the page's rules and limits.

### The bag

Proved (bag.stet, club.stet, balance.stet, fitting.stet):

- **The bag never exceeds the chosen club count,** which is from 2 to 14. One of its clubs is always
  the putter, and it has at most one club of each name.
- **No head is bent beyond its allowed range,** whether by hand or on a card. That's never more than
  2° from its stock loft, and a bonded wood isn't bent at all.
- Only choosing a count changes the count. A lower one takes out no more clubs than it must, and
  leaves the rest as they were.
- A new bag has 14 clubs, and holds the three familiar ones. If some of them share a name, it holds
  one of those.
- Adding, taking out, rebuilding or matching clubs is done whenever the bag can take it, and touches
  no other club.
- Making a club longer always raises its swing weight.

Only tested:

- A lower count takes out the clubs that will be missed least, and names them. It goes by spacing,
  and doesn't spare a club for being the driver or for being measured.
- Of two familiar clubs of one name, a new bag holds the later.
- Which clubs make way for the familiar ones, and how an added club is built.

### Measured carries

A measurement is whole yards from 15 to 350, and belongs to the exact build that was hit.

Proved (measurements.stet, player.stet, fitting.stet):

- **A measured carry is never overwritten by an estimate.** One that's recorded for any club but the
  putter is always taken, and that build then carries exactly that far. Only entering another for
  that build alters it, and only forgetting it removes it.
- A fitting always keeps at least three measurements.

Only tested:

- The three familiar clubs are taken to be stock builds.
- Change a measured club and it gets an estimate, while the measurement stays in the list and as a
  flag on the fairway. Change it back and the measurement applies again.
- Measurements that don't fit together are kept, with a warning. The warning looks at every one,
  whether or not an estimate draws on it.

### Estimates

Proved (player.stet, likeness.stet, fitting.stet):

- **The same measurements give the same estimates,** in whatever order they were entered.
- **Once an iron has been measured, recording or forgetting a fairway wood or a hybrid never changes
  an iron's or a wedge's carry.** In the same way, once a wood has been measured, no hybrid or iron
  changes a wood's or a driver's, and once a hybrid has, no wood or iron changes a hybrid's.
- Every club has some measurement to draw on.
- Several measured builds of one name are ranked for each estimate with no ties. The very build
  that's being estimated comes first. For a stock club of another name, a head's stock build comes
  before any trial of that head.

The rest is only tested, including that the estimates follow that ranking.

Measured drivers and wedges count for every club. Of the fairway woods, hybrids and irons, an
estimate draws on just one family, as if the other two hadn't been hit. The pitching wedge is one of
the irons. The family is the first in this list that has a measurement:

- **For a driver or a fairway wood:** woods, hybrids, irons.
- **For a hybrid:** hybrids, irons, woods.
- **For an iron or a wedge:** irons, hybrids, woods.

Among the measurements that count, a club draws on a build of its own name, if there is one.
Otherwise it blends the measured names on either side of its loft. Where several builds of a name
have been measured, it draws on just one, as if the others hadn't been hit:

- **A club of that name** takes the one with its head, then its shaft, then the nearest loft and
  length.
- **Another club of that family** takes the one built most like itself: its kind of head, then its
  shaft, then the nearest settings. Settings are bend, length and added weight, counted together in
  steps of their sliders.
- **A club of another family** takes the one nearest to a stock build: the stock shaft, then the
  fewest steps. Of two as near, it takes the one with less loft. Every head has a stock build, so a
  trial of a stock 9° driver guides the woods in place of a 10.5° one.
- **Any tie that's left** goes to the build nearest the club in shaft weight, then in loft, then in
  added weight. After that it goes to the first head and shaft in the catalog, and then to the
  strongest, shortest and lightest.

Any three clubs from each of four whole bags give the rest to within a tenth. Drivers aside, they
never have a stock club outcarry one of its family and kind of head that has less loft. Two of those
bags are commonly quoted tour averages, to which the flight model was tuned, and two are made up, as
the catalog is.

Limits:

- Nothing has been compared with real fittings, so an estimate is a reason to try a club and not a
  promise.
- A family with no measurement borrows another's, and estimates can come out of order when the
  measurements that count disagree.
- A name that was measured in only one build speaks for all its builds, even if that one was only
  tried. So one poor trial can mislead, with no warning. Record 140 for the sample's 5-iron with the
  Graphite 50 g shaft, and the untouched 6-iron falls from 160 to 143, short of the 7-iron.
- The order of entry may still decide between equally good cards, and which measured build the
  workbench offers to go back to.

### Uncovered, and covered twice

A club covers its carry and the yards that the member can ease off, which are 18 unless the fitter
changes that. The rest of a gap is uncovered, and nothing short of the shortest club counts.

Neighboring clubs nearly always overlap a little, so a stretch is marked as covered twice only when
two clubs land within a third of that ease of each other. Only neighbors count as a pair, so three
clubs that land together are two pairs.

Proved (gaps.stet, coverage.stet):

- **Just the right yards are found to be uncovered or covered twice.** Every club but the putter
  lands once, at its own carry. No yard is in two uncovered stretches. Clubs that are said to double
  up really do, and the count of such pairs is right.
- The list of gaps misses none, makes none up, and starts with the widest.

Adding up the uncovered yards, naming the clubs at a gap's ends, and each club's "Gap below" are
only tested.

### Cards

A search proposes swaps, and a proved check is run on each, both before it's offered and when it's
applied. So the proved rules on cards, here and under the next four subjects, hold even for a card
that has gone out of date.

Proved (narrowing.stet, spending.stet, swaps.stet, advice.stet, fitting.stet):

- **A card narrows the gap that it names,** to just the width that it promises. It opens no new gap
  as wide, gives up neither the longest shot nor the shortest, and touches no other club.
- Applying a fresh card always does all that. One that has gone out of date either still does all
  that or does nothing.
- Once there are own clubs, a card that brings in a head that's neither owned nor in the bag gains
  at least 3 yards.
- Of the swaps that the bag can take, the check drops only those that break a proved rule on cards.

Only tested:

- That the search finds any swaps, or good ones.
- Apply does nothing if its card moves while it's being pressed.

A card has one limit. It promises nothing about the uncovered yards, so it may leave more in all.

### Locks

**Lock this club** is on the workbench for every club but the putter.

Proved (swaps.stet, fitting.stet):

- **No card and no change of count ever takes out or alters a locked club.** A lock rules out only
  the swaps that would.
- A count is refused just when it has no room for the locked clubs and the putter, and then nothing
  changes.
- A club is locked only by hand, and stays so until it's unlocked or its name leaves the bag. A name
  that comes into the bag starts unlocked, and the putter is never locked.
- Locking changes no club, measurement, own club or budget.

Only tested:

- The next best cards take the places of those that a lock rules out. If there's no card and some
  club is locked, the message ends with "Locked clubs are left alone.", whether or not a lock is the
  reason.
- When a count is refused, the page says how many clubs to unlock.
- Changes by hand work on a locked club as on any other, including Take out and Match all.
- A locked club has a padlock in the rack, where a screen reader calls it "7-iron, locked". A lock
  changes no estimate or price, and isn't on the build sheet.
- The sample, new fittings and those saved before there were locks start with none.

A lock has one limit. Stepping through the Head list past another name, as with the arrow keys,
drops it without a word, even if the list ends on a head of the same name.

### Own clubs and prices

**These are the member's clubs** records the bag as it stands as the own clubs, in place of any
earlier record. Until then a fitting has no prices and no budget. Each club in the bag is compared
with the own club that has the same head, and one that's left at home costs nothing.

| Job | When | Price |
|-|-|-|
| Keep | It's built just the same. | $0 |
| Alter | It's built differently. | The sum of: loft $8, or free on an adjustable head; shaft $60; length $15, or free with a shaft; added weight $5 |
| Buy | The member doesn't own that head. | Driver $450, fairway wood $280, hybrid $220, iron or pitching wedge $140, wedge $160, putter $200 |

Proved (pricing.stet, spending.stet, fitting.stet):

- **The total is the sum of the clubs' prices, and never includes buying a head that the member
  owns.** It depends only on the own clubs and the clubs in the bag.
- The jobs and the prices of alterations are as in the table, and an own club is left at home just
  when its head isn't in the bag.
- **Applying a card changes the total by just its charge.**
- Only pressing that button changes the own clubs.
- A head that comes back from home by Add a club has the member's own build. On a card it's the
  member's own club, bent to the card's loft.

Only tested:

- The prices of new clubs.
- The Head list also brings a head back in the member's own build, and a card's bend leaves its
  shaft, length and weight alone. So another measured build of that head isn't suggested until the
  head is back.
- "Before" is the own clubs and "after" is the bag, both with the current measurements and ease.

### The budget

The budget is whole dollars from 0 to 9999, or blank for none.

Proved (spending.stet, swaps.stet, fitting.stet):

- **No card raises the total and leaves it above the budget.**
- Only setting the budget changes it, so recording the own clubs again keeps it.

Only tested:

- A change by hand may go over the budget, and the page and the sheet then say by how much.
- The page blames the budget only if there's no card, and there would be one without it. It then
  says "No swap within the budget was found. Changing a length, shaft or weight by hand may still
  narrow this gap."

### A bend in place of a purchase

Two rules keep a card from selling an untried head where a bend would do (purchases.stet). A build
that the member has hit may still be offered, and so may a bend of a new head that's already in the
bag.

**The first looks at the bag's club,** with or without own clubs. An untried head is passed over if
the bag's club of that name bends to the same loft, and that narrows the gap too.

- It's proved that a head that was left at home is never passed over for this, since it needn't be
  bought.
- The rule itself is only tested, and so is that the head at home then gets a card.

**The second looks at the member's own head.** No card brings in a head that has to be bought, in an
untried build, if bending the own head of that name would leave the gap no wider and could itself be
suggested. That goes for an own head in the bag or at home, at any loft in its range, with the same
club making way.

- That much is proved, and so is that a card that has gone out of date in this way does nothing.
- It's only tested that the card offers the own head instead, at the loft that leaves the narrowest
  gap. If another card already bends that club, only the better of the two is shown.

### Typing a carry or a budget

These rules are only tested.

- What's typed counts only once it's entered. Enter, Tab or a click elsewhere enters a measured
  carry or the budget, and so does leaving the browser's window or tab. The Record field is entered
  only by Enter or its button.
- An entry that isn't allowed is refused with "Enter whole yards from 15 to 350." or "Enter whole
  dollars from 0 to 9999.", and the old value is kept.
- Clicking or tapping the member menu or **New fitting** drops what's typed in a measured carry or
  the budget. The field shows its old value, and the page says "An unfinished entry was dropped."
  Text that's the same as the old value isn't an unfinished entry.
- A reload drops it without a word, and so does another tab's opening another member, or changing
  that very value.
- In a measured carry, the Record field or the budget, Ctrl+Z drops what's typed there and not yet
  entered, and does no more. With nothing to drop, it does what Undo does. Ctrl+Shift+Z does what
  Redo does, and leaves what's typed, unless it changes that very value. The browser's own Undo and
  Redo, as in its Edit menu, never change these fields.
- So a measured carry or a budget changes only when the fitter enters it, forgets it, or undoes or
  redoes that very step.

### The build sheet

These rules are only tested.

- Nothing else is printed while the sheet is open, and long notes run on to more pages.
- Its table gives each club as it's to be when finished, so "Finished added weight" includes any
  that the head already has. The jobs above it say what's to change, from what to what.
- The member's name and the notes are saved as they're typed, but the name is never left blank.
- The sample's sheet fits one page of A4 or Letter, even with every club adjusted. It still fits
  with three jobs, whether every own club is adjusted or every one is measured. A sheet with prices
  is set in smaller type for that, and a long enough list of measurements runs on. The tests measure
  its height in the print layout, and don't see where a browser breaks its pages.

### Members

Each member has one fitting, which holds their bag, measurements, ease, own clubs, budget, locks and
notes. All of those are saved, and changes to them can be undone.

Proved (book.stet, fitting.stet):

- A change goes to the open fitting, and to no other. Choosing a member opens that one, and changes
  no fitting.
- The member's name, ease and notes change just when they're set.
- **No member is deleted until a dialog has been confirmed,** and no other change shortens the list
  of members. That proof is in site/src/app.stet, and rests on Stet's experimental model of pages.
- Deleting takes out just the fitting that was named, unless it's the only one or has since been
  changed. If another member is open, they stay open.

Only tested:

- The dialog names the member who'll be deleted, and the page never replaces the whole list.
- Every tab shows the same member.

Deleting has one limit. If another tab changed the fitting while the dialog was open, the page
doesn't say that nothing was deleted.

### Undo and Redo

Proved (book.stet):

- **Undo and Redo never take a member away, and change no fitting but the open one.** They change
  that one only if it's just as the step left it.
- A deleted member comes back to their old place, and is opened.

Only tested:

- Undo goes back up to 200 steps. All that's done with one slider or field is one step, until the
  focus moves on.
- A deletion is a step too. Once it's undone there's nothing to redo, and Undo can go on to the
  steps that came before it.
- Starting a fitting, opening another member or reloading leaves nothing to undo or redo, and a
  change in one tab clears Undo in the others. Choosing the member who is already open, or closing
  the New fitting form unused, clears nothing.
- When Undo or Redo takes the workbench's club out of the bag and puts another in its place, the
  workbench shows that other club.

### Saving, and damaged fittings

The fittings are JSON in the browser's local storage, under the key `fittings`. Each is checked as
it's loaded, for the club count, the bends, the locks and the other rules on its types. One that
breaks a rule counts as damaged.

Proved (book.stet):

- **One damaged fitting hides no other,** once the saved fittings have been found and read. All the
  good ones open, in the same order. The member who was open stays open if theirs is good, and
  otherwise the first opens.
- If any is good, the text of the damaged ones is kept, and no later change alters it.

Only tested:

- Finding and reading the saved fittings.
- **If some can be read,** the page says how many couldn't, as in "1 saved fitting couldn't be
  read." From the next save on, each damaged one is a string in the JSON's `unread` list. Repair it
  there and reload, and it rejoins the members, at the end. The message stays until every one has
  been repaired, or taken out of `unread` by hand.
- **If none can,** the page shows the sample and says so. At the next save, the whole text is copied
  to the key `fittings.unread`, or if that's taken to `fittings.unread.2`, and so on.

Limits:

- If the JSON itself is broken or cut off, fittings are found by their start, `{"member":`, as the
  page writes it. So the count can be off, and another member may open, where damage hides or fakes
  the border between two of them.
- A browser that's killed may lose up to a minute of changes, which can be a whole new fitting.
- A fitting with own clubs takes nearly twice the room. If the storage is full, the page says so.
- An older version of the page opens these fittings, but at its next save it drops what it doesn't
  know, without a word. That may be the own clubs and budget, the locks or the `unread` list. The
  version from just before locks keeps the earlier text under the key `fittings.replaced`.

## The code

```sh
stet prove --thorough            # proves the rules
stet test --thorough --scripts   # runs the tests, some of them in Chromium
```

site/src/rules has no vars or views. site/src/shop.stet has the saved state and Undo, and
site/src/views has a file for each part of the page, with its styles and tests beside it. The steps
that tests share are in two files called helpers.tests, one for the page and one for the rules.

To follow a card, start at `suggest` in advice.stet. It ranks swaps, has swaps.stet check them
against narrowing.stet and spending.stet, and then puts in own heads by purchases.stet.

The spec functions and the tests' plain models repeat the code that they check, with their own
figures. Keep them apart from it, so that one slip can't change both.

The page uses Stet's look, data tables, dialogs, menus, tabs, toasts, tooltips, shortcuts and
icons. It leaves out the combobox, since a few dozen heads are quicker to pick from a grouped
`<select>`, and extra/zoomable, since the fairway is redrawn to fit a phone. It leaves out
extra/undo, which can't drop what there is to redo and keep what there is to undo.
