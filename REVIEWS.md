# Reviews

## 2027-01-08, at 5240983 (locked clubs)

One bug was found. No rule that README.md calls proved was seen to break.

### Bug: opening another member saves a half-typed carry or budget, and it can't be undone

- **Input.** On a fresh page, start Ada at 200, 130 and 100, and open the sample member. Select the
  7-iron's measured 150 and type `15`, as if on the way to 155. Without pressing Enter or Tab, open
  Ada from the member menu. Then open the sample again.
- **Right answer.** The 7-iron is still measured at 150. README.md says that a carry or a budget
  "that's half typed is dropped by a reload, or when another member is opened."
- **What it did.** The 7-iron is measured at 15, the 6-iron carries 43 and the 8-iron 53, and the
  page asks whether one is mistyped. Undo is disabled and a reload keeps the 15, so the 150 is lost.
- **The budget does the same,** with no word that it changed. Mark Ada's clubs and enter 500. Type
  `6` over it, open the sample, and open Ada again. Her budget is $6, Undo is disabled, and the page
  says "Nothing within the budget narrows this gap."

What's typed is dropped, as it should be, by a reload, when another *tab* opens another member, and
from the workbench's Record field. If leaving a field is meant to enter it even on the way to
another member, then it's README.md's sentence that's wrong.

### For the owner to decide

README.md names each of these limits. Each was tried, and could hurt a user.

- **One poor trial misleads, with no warning.** Give the sample's 5-iron the Graphite 50 g shaft,
  record 140, and put the steel back. The untouched 6-iron falls from 160 to 143 and the 4-iron from
  173 to 147, both short of the 7-iron's 150. The 5-wood falls from 201 to 181.
- **A killed browser can lose a whole new fitting.** Ada was gone when Chromium was killed a second
  after she was started.
- **A rollback drops locks without a word.** The page at d19ea6e did so at its first save, though it
  kept the earlier text under `fittings.replaced`.
- **A confirmed deletion does nothing, and says nothing,** if another tab changed that fitting while
  the dialog was open.

### What was tried, and held

All but the damaged texts were tried in Chromium.

- 4,700 random steps at phone and desktop widths, with 340 cards applied and 350 Undos. After each,
  a separate model checked the count, bends, measurements, locks, total, budget, the card's promise,
  the scoreboard and the values in the controls.
- Carries of 15 and 350, very short and very long hitters, and a count too low for the locks. No
  card in 12 bags left more yards uncovered, though README.md allows that.
- Double clicks, a held Enter, Ctrl+Z in dialogs, two tabs, a frozen tab, and Back to a cached page.
- Names and notes that look like the saved JSON, emoji, control characters and full-width digits.
- 27,940 cut or altered texts of a book with prices and locks, none of which hid an intact fitting.
  A saved lock on the putter, or on a club that isn't in the bag, counts as damage.
- Full storage, which the page reports, and 1,500 priced members, which load in under a second.
- Printing to PDF on A4 and Letter. The sample takes one page, with or without three jobs, and 150
  lines of notes run on to four.
