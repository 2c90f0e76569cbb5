# Reviews

## 2027-01-08, of 38895ea

There are two bugs, and neither is in the arithmetic. All of this was seen in the built site, in Chromium.

### What was tried

- **The proved rules,** against a separate model in exact fractions. On 150 drawn registers, with ties, 0% and 100%, missing figures and every step, the summary, cuts, verdicts, totals, badge and best plan all matched. Eight plans with 15 open precautions were the same in two row orders, and no single change or swap beat them.
- **Editing:** fast typing, bad entries, a click or tap that ends an edit, typing while cuts reorder the rows, renaming and picking causes, Undo, odd confidences and budgets, and a window 320 pixels wide.
- **Files and pastes:** quotes, formulas, other separators and encodings, odd headings, a file cut short or doubled, and an export imported again.
- **Saved work:** two tabs, Back after another tab's change, full storage, an unreadable save, and replacing a register and getting it back.
- **The largest register,** which took 1.5 seconds, or 166 with an exact tie. The page kept answering.

### Bugs, worst first

**1. Some spellings of one cause are treated as independent, so the reserve is too low.** Import this, at 90% confidence with no rounding:

    Risk,Chance,Cost,Shared cause,Cause chance
    A,100,80,Design / build,20
    B,100,120,Design/build,20

- *The right answer* is 200k, as it is when both are spelled alike. README.md says that names which differ only in case, in spacing or in the style of a quote are one cause, and SPEC.md says that risks which share one are never independent.
- *The page* shows 120k, with no warning. The only sign is that it shows two causes.
- These pairs give 120k too: `Supplier - late` and `Supplier–late`, `„Nord“` and `“Nord”`, `O'Neil` and `Oʼneil` (U+02BC), and the Turkish `Kış` and `KIŞ`.
- A test keeps `Étésec` apart from `Été sec` on purpose, so the owner may want that for a space between two letters. README.md makes no such exception.

**2. The causes' grid says that a refused change was made.** In the example, click "Wet winter" under Shared causes, and paste these two lines, with a tab before each number:

    Supplier fails	20
    Wet winter	50

- *The right answer,* since the paste is refused, is to report no change, as the risks' grid does.
- *The page* says "Changed 4 cells" under the grid, though the chances are still 30% and 15%. A toast gives the refusal, but it goes after 10 seconds and "Changed 4 cells" stays.
- Selecting two causes' names and chances and pressing Delete does the same.

### For the owner to decide

These look deliberate, or README.md names them, but each could hurt a user.

1. **Should an import warn of chances that look like fractions?** Under the headings `Risk,Chance,Cost`, the lines `A,0.3,100` and `B,0.5,200` are read as 0.3% and 0.5%, with no warning. The reserve is 0k, where 30% and 50% need 300k. Likewise a cost of `80000` is read as 80,000k.
2. **Should Take just those that pay drop a precaution that has no price?** Take two 50% risks, of 200k and 100k, each with a taken precaution that leaves no cost. Price only the second, at 5k. The button drops the first without saying so, and the reserve goes from 0k to 200k. A plan leaves that precaution as it is, and names it.
3. **Should a risk that's left out move the rounded reserve?** Three 50% risks of 100k, 200k and 301k get 601k, at 90% and a step of 100k. Add a row that costs 100k and has no chance, and they get 700k, while the page says that this row is "Left out of the reserve". This belongs with the open question at the top of README.md.
4. **Is the wait at an exact tie acceptable?** It takes only one 10% risk that costs more than the rest, at the usual 90%. With one of those among 40 risks that cost about 50,000k, and 12 open precautions, a search had tried 1,595 of its 4,096 choices after two minutes. At 90.1% it finished in 16 seconds. Nothing on the page suggests that way out.
5. **Should the page offer an unreadable save for download?** One bad figure in it brings up the example, and the next change replaces it. The browser keeps a copy, under `register.unread`, that a user can't get at from the page.

## 2027-01-08, second review, of 0155a7e

This one looked where the first didn't. It found two more bugs, both in editing, and no fault in the figures. All of it was seen in the built site, in headless Chromium, with real key and mouse events. The code is as it was at the first review, so that one's bugs and questions still stand.

### What was tried

- **An interrupted edit:** going to another tab and back, and importing or opening a register while it's open.
- **The charts.** On 25 drawn registers, 650 readings of the bars, the curve and the chance of going over matched a separate model in exact fractions. Also the pages of Every total, and the print layout.
- **About 2,200 random clicks, keys and pastes,** in 20 runs. Nothing panicked, the reserve matched the saved register whenever it was compared, and Undo always led back to the example.
- **The grids:** sorting by each column of figures, copying everything and pasting it back, filling a block, AltGr and dead keys, and names such as `__proto__`, markup, emoji and control characters, through a reload and a search.
- **The browser's state:** storage turned off, the server gone after loading, and a search in a hidden tab.
- **Large input:** a paste of a million mostly blank lines took 5 seconds. A file of 100,000 risks was refused in one, and one of 16,384 columns was read in less.

### Bugs, worst first

**1. After a visit to another tab during an edit, the grid ignores the keyboard, so what's typed is lost or lands elsewhere.** In the example, click **Add risk**, go to another browser tab, as if to look up the figures, and come back. Type `Strike`, Tab, `50`, Tab, `300`, Enter.

- *The right answer* is a risk called Strike, of 50% and 300k, and a reserve of 543k. That's what the same keys give without the visit.
- *The page* leaves the new row blank and the reserve at 378k. The `50` goes into the budget, which is saved as 50k, and Enter finds a plan within it.
- Or click the cost of "Glazing is reordered", type `2`, visit another tab, and type `50` and Enter. The cost is saved as 2k, and the reserve falls to 226k, where 250k needs 397k.
- The cell still looks selected, but digits, the Down arrow, Enter, F2 and Delete leave it as it is, and Space scrolls the page. A click on a cell ends this. The causes' grid does the same. A visit with no edit open does no harm.

**2. A bad entry outlasts its register, and opens on another one's risk.** In the example, click the cost of "Basement floods", type `2.5` and press Enter, which is refused. Then import this:

    Risk,Chance,Cost
    Strike,50,900

- *The right answer* is a row that shows Strike's cost as 900k, with no edit open. The entry was for another register's risk.
- *The page* shows `2.5` as Strike's cost, which hides the 900k, and says "Cost: Enter whole thousands…" as if the file were at fault. Correcting it to `3` overwrites Strike's cost, and the reserve falls from 900k to 3k.
- Opening a kept register from the New menu carries the entry over too.

### For the owner to decide

1. **Should a paste warn when a quote mark swallows lines?** Paste these into an empty register, with tabs between the cells. The last two have a ditto mark for their cause.

       A	100	100	Rain
       B	100	200	"
       C	100	300	"

   The page says "Added 2 risks", and the reserve is 300k where the three need 600k. C becomes part of the name of B's cause. The text can fairly be read that way, as one quoted cell.
2. **Should an export's columns match the grid's?** The export has Cause chance fifth, and the grid has no such column, so rows copied from the template are pasted one column out. They're refused if a precaution has a name. One with no name, a price of 6 and a chance after of 25 is taken with no price, a chance after of 6% and a cost after of 25k.
3. **Does typing have to work through an input method,** as for Japanese or Chinese? With a simulated one, typing over a selected cell began no edit, and the text was lost. A real one wasn't tried.
4. **An exact tie can take longer than README.md's three minutes.** One 10% risk of 500,000k, with 199 of 2,500k that each have a cause of their own, took 4½ minutes at 90% confidence, on an idle machine. This belongs with the first review's fourth question.
