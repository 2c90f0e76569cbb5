# Reviews

## 2027-01-08, of 38895ea

There are two bugs, and neither is in the arithmetic. All of this was seen in the built site, in Chromium.

### What was tried

- **The proved rules,** against a separate model in exact fractions. On 150 drawn registers, with ties, 0% and 100%, missing figures and every step, the summary, cuts, verdicts, totals, badge and best plan all matched. Eight plans with 15 open precautions were the same in two row orders, and no single change or swap beat them.
- **Editing:** fast typing, bad entries, a click or tap that ends an edit, typing while cuts reorder the rows, renaming and picking causes, Undo, odd confidences and budgets, and a window 320 pixels wide.
- **Files and pastes:** quotes, formulas, other separators and encodings, odd headings, a file cut short or doubled, and an export imported again.
- **Saved work:** two tabs, Back after another tab's change, full storage, an unreadable save, and replacing a register and getting it back.
- **The largest register,** which took 1.5 seconds, or 166 with an exact tie. The page kept answering.

### Bugs, worst first

**1. Some spellings of one cause are treated as independent, so the reserve is too low.** Import this, at 90% confidence with no rounding:

    Risk,Chance,Cost,Shared cause,Cause chance
    A,100,80,Design / build,20
    B,100,120,Design/build,20

- *The right answer* is 200k, as it is when both are spelled alike. README.md says that names which differ only in case, in spacing or in the style of a quote are one cause, and SPEC.md says that risks which share one are never independent.
- *The page* shows 120k, with no warning. The only sign is that it shows two causes.
- These pairs give 120k too: `Supplier - late` and `Supplier–late`, `„Nord“` and `“Nord”`, `O'Neil` and `Oʼneil` (U+02BC), and the Turkish `Kış` and `KIŞ`.
- A test keeps `Étésec` apart from `Été sec` on purpose, so the owner may want that for a space between two letters. README.md makes no such exception.

**2. The causes' grid says that a refused change was made.** In the example, click "Wet winter" under Shared causes, and paste these two lines, with a tab before each number:

    Supplier fails	20
    Wet winter	50

- *The right answer,* since the paste is refused, is to report no change, as the risks' grid does.
- *The page* says "Changed 4 cells" under the grid, though the chances are still 30% and 15%. A toast gives the refusal, but it goes after 10 seconds and "Changed 4 cells" stays.
- Selecting two causes' names and chances and pressing Delete does the same.

### For the owner to decide

These look deliberate, or README.md names them, but each could hurt a user.

1. **Should an import warn of chances that look like fractions?** Under the headings `Risk,Chance,Cost`, the lines `A,0.3,100` and `B,0.5,200` are read as 0.3% and 0.5%, with no warning. The reserve is 0k, where 30% and 50% need 300k. Likewise a cost of `80000` is read as 80,000k.
2. **Should Take just those that pay drop a precaution that has no price?** Take two 50% risks, of 200k and 100k, each with a taken precaution that leaves no cost. Price only the second, at 5k. The button drops the first without saying so, and the reserve goes from 0k to 200k. A plan leaves that precaution as it is, and names it.
3. **Should a risk that's left out move the rounded reserve?** Three 50% risks of 100k, 200k and 301k get 601k, at 90% and a step of 100k. Add a row that costs 100k and has no chance, and they get 700k, while the page says that this row is "Left out of the reserve". This belongs with the open question at the top of README.md.
4. **Is the wait at an exact tie acceptable?** It takes only one 10% risk that costs more than the rest, at the usual 90%. With one of those among 40 risks that cost about 50,000k, and 12 open precautions, a search had tried 1,595 of its 4,096 choices after two minutes. At 90.1% it finished in 16 seconds. Nothing on the page suggests that way out.
5. **Should the page offer an unreadable save for download?** One bad figure in it brings up the example, and the next change replaces it. The browser keeps a copy, under `register.unread`, that a user can't get at from the page.
