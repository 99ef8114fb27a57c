# Reviews

## 2027-01-08, at 5240983 (locked clubs)

One bug was found. No rule that README.md calls proved was seen to break.

### Bug: opening another member saves a half-typed carry or budget, and it can't be undone

- **Input.** On a fresh page, start Ada at 200, 130 and 100, and open the sample member. Select the
  7-iron's measured 150 and type `15`, as if on the way to 155. Without pressing Enter or Tab, open
  Ada from the member menu. Then open the sample again.
- **Right answer.** The 7-iron is still measured at 150. README.md says that a carry or a budget
  "that's half typed is dropped by a reload, or when another member is opened."
- **What it did.** The 7-iron is measured at 15, the 6-iron carries 43 and the 8-iron 53, and the
  page asks whether one is mistyped. Undo is disabled and a reload keeps the 15, so the 150 is lost.
- **The budget does the same,** with no word that it changed. Mark Ada's clubs and enter 500. Type
  `6` over it, open the sample, and open Ada again. Her budget is $6, Undo is disabled, and the page
  says "Nothing within the budget narrows this gap."

What's typed is dropped, as it should be, by a reload, when another *tab* opens another member, and
from the workbench's Record field. If leaving a field is meant to enter it even on the way to
another member, then it's README.md's sentence that's wrong.

### For the owner to decide

README.md names each of these limits. Each was tried, and could hurt a user.

- **One poor trial misleads, with no warning.** Give the sample's 5-iron the Graphite 50 g shaft,
  record 140, and put the steel back. The untouched 6-iron falls from 160 to 143 and the 4-iron from
  173 to 147, both short of the 7-iron's 150. The 5-wood falls from 201 to 181.
- **A killed browser can lose a whole new fitting.** Ada was gone when Chromium was killed a second
  after she was started.
- **A rollback drops locks without a word.** The page at d19ea6e did so at its first save, though it
  kept the earlier text under `fittings.replaced`.
- **A confirmed deletion does nothing, and says nothing,** if another tab changed that fitting while
  the dialog was open.

### What was tried, and held

All but the damaged texts were tried in Chromium.

- 4,700 random steps at phone and desktop widths, with 340 cards applied and 350 Undos. After each,
  a separate model checked the count, bends, measurements, locks, total, budget, the card's promise,
  the scoreboard and the values in the controls.
- Carries of 15 and 350, very short and very long hitters, and a count too low for the locks. No
  card in 12 bags left more yards uncovered, though README.md allows that.
- Double clicks, a held Enter, Ctrl+Z in dialogs, two tabs, a frozen tab, and Back to a cached page.
- Names and notes that look like the saved JSON, emoji, control characters and full-width digits.
- 27,940 cut or altered texts of a book with prices and locks, none of which hid an intact fitting.
  A saved lock on the putter, or on a club that isn't in the bag, counts as damage.
- Full storage, which the page reports, and 1,500 priced members, which load in under a second.
- Printing to PDF on A4 and Letter. The sample takes one page, with or without three jobs, and 150
  lines of notes run on to four.

## 2027-01-08, at 2972f57 (a second look)

Two more bugs were found. The code is as it was in the review above, so that bug is still open. No
rule that README.md calls proved was seen to break. To "mark" is to press "These are the member's
clubs", and each input starts from a fresh sample.

### Bug: the cards sell a $160 wedge where an $8 bend of the member's own does as well or better

- **Input.** Change the 5-iron's head to "Gap wedge 52°, forged", mark, and take that wedge out, so
  that it's left at home.
- **Right answer.** A card offers the member's own wedge. Added by hand and bent to 50°, it carries
  101, takes the gap from 33 yards to 17, and costs $8. README.md says that a suggestion "offers a
  bend in place of an untried head of the same name and loft, if the bend narrows the gap too", in
  order "to save a purchase".
- **What it did.** The first two cards are "Gap wedge 50° in a free place" and "Gap wedge 50° in,
  8-iron out". Each has the same 101 and 17, at +$160. No card mentions the own wedge, with no budget
  or with one of 500. At a budget of 159 it's offered, bent to 50.5°. An own 48° gap wedge is passed
  over in the same way, and so is an own 54° sand wedge.
- **It happens with the wedge in the bag too.** Stop after marking. The first card, which is the
  highlighted one, is "Gap wedge with a new 50° head", half a degree strong, from 22 yards to 18, at
  +$160. The second bends the own wedge to 50.5° for the same 18, at +$8. Bending it to 50° leaves
  17, which beats both, and no card offers that.

If README.md's sentence is meant only for a head that's in the bag, and for exactly the card's
finished loft, then the page keeps to it. The member still pays $152 more for nothing.

### Bug: Ctrl+Z after recording a carry keeps that carry, and changes another entry

- **Input.** Type 155 over the 7-iron's measured 150, and press Enter. Pick the 5-iron, type 170 in
  the workbench's Record field, and press Enter. Press Ctrl+Z twice, since once does nothing, and
  then click the driver in the rack.
- **Right answer.** The 170 is taken back first, as the Undo button would do it, or else nothing
  changes. Either way, the 7-iron doesn't lose its 155 while the later entry stays.
- **What it did.** The second press moves the focus to the 7-iron's field and puts 150 there, and
  the click saves it. After a reload the 5-iron is still measured at 170, and the 7-iron at 150.
- **A budget goes the same way.** Mark, and enter a budget of 100 in place of the 155. The same keys
  leave the member with no budget.

There's no message either time. The Undo button brought the budget back, but that takes someone
noticing before a reload or another member clears it.

### For the owner to decide

- **"Nothing within the budget narrows this gap." can be untrue.** Take out the 3-wood, mark, set a
  budget of 100, and choose "5W to Dr". The page says so, but making the 5-wood an inch longer costs
  $15, takes that gap from 24 yards to 20, and opens none as wide.
- **Arrow keys in the Head list drop a lock without a word.** Lock the 7-iron, Tab to Head, and press
  Down twice to reach the forged 7-iron. It's now unlocked, since the list passed through the 3-iron.
  The ticket's case 6 has that change of head keep the lock.
- **The sheet can be read as adding weight twice.** An own 7-iron that already has 6 g is printed
  with "6 g" under "Add to head", though its job is "Keep $0".

### What was tried, and held

All of it was tried in Chromium, on the built page.

- 325 drawn bags with own clubs, for drivers of 150 to 290 yards. Each of their 1,997 cards was
  applied and undone. Every one gave the carry and the gap that it promised, and none left more
  yards uncovered.
- Eleven sets of familiar clubs, some with no iron. The estimates were all in order.
- Storage that's blocked, or cleared by another tab. With full storage: a damaged save, a second
  tab, and deleting a member to make room. A damaged fitting repaired while the page was open.
- Six screens from 320 × 256 to 1280 × 600, with 60 long names. Every control, menu item and dialog
  button could be reached. Apply, Lock, Take out and Undo by touch.
- A PDF of the sheet in dark mode, with a 320-character link and Hebrew in its notes. The sheet's
  date on both sides of the date line.
- Sorting the table by each column, and a double click on Forget.
- 300 measurements in one fitting, where a slider's step takes about 50 ms.
