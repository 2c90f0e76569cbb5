# Risk register with reserves

This web page tells a project manager how much money to hold back for her project's risks. She gives each risk a chance and a cost, and the page works out the chance of every total loss. The *reserve* is the least amount that covers that loss with at least the confidence that she asks for. The page also shows which precautions shrink the reserve, and finds the best plan of them within a budget.

It has no server, and keeps the register in the browser. It's written in Stet, whose pages are experimental.

## Get your first reserve

Run `stet run --watch` in this folder, and open the address that it prints. The page opens on an example, which you can edit like a spreadsheet, or clear with **Start your own**. To try a smaller one, save these lines as risks.csv, and open that with **Import CSV**.

```csv
Risk,Chance,Cost,Shared cause,Cause chance,Precaution,Price,Cost after
Flood,50,100,Storm,20,Pumps,5,10
Leak,100,20,Storm,20,,,
Theft,25,40,,,,,
```

Chances are in percent, and amounts are in whole thousands. The flood and the leak share a cause, so neither can happen without a storm, which has a 20% chance. After a storm, the leak is certain and the flood has a 50% chance.

At the starting confidence of 90%, with no rounding, the reserve is **60k**. That's enough unless the flood comes, which it does one time in ten. The average loss is 24k, and the worst case is 160k.

The pumps cost 5k, and would bring the flood's cost down to 10k. Click a cell in the flood's row, and press Space to take them. The reserve falls to **40k**, and the average loss to 15k. They save 9k on average, so the row says that they pay for themselves by 4k.

## What is proved, and what is only tested

Stet proves these promises for every register, confidence and rounding. They're in site/src/promises.stet, unless another file is named.

- Before rounding, the reserve is exactly the least amount that's enough, even when a total's chance ties with the confidence (losses.stet, against the definition in odds.stet).
- The same register gives the same reserve, whatever the row order.
- Risks that name the same cause are never treated as independent. The cause happens or doesn't, once for all of them, and has the chance that it was given, or else is certain (register.stet).
- More confidence never lowers the reserve, and taking precautions never raises it.
- The reserve never exceeds *the sum of all the costs*. That sum counts each risk that has both a chance and a cost, even a chance of 0%, before any precautions.

The average loss, the precautions' figures and plans have proofs too. In the rules below, a paragraph or an item that begins with **Proved** says what's proved, and names the file. The proofs are about the figures and not the screen, and they don't rule out a calculation that stops with no answer, as from running out of memory.

**Everything else is only tested.** In particular, that covers:

- all that's drawn, every key and click, and that the figures and plans are asked for on the terms that are on the screen, and do arrive;
- which names count as spellings of one cause;
- getting a register in and out, by typing, pasting, copying, CSV, saving and Undo, and which replaced registers are kept or count as the same;
- that a search ends, that row order never affects its plan, and when a plan is withdrawn;
- which totals are possible, and so the Reserve badge and when a chance is written as 0% or 100%;
- the chance of going over the reserve, of one exact total and of each bar, which are worked out from proved ones.

The tests compare the page with slow models that visit every outcome, and with figures worked out by hand. They use Chromium, in windows from a small phone's to a desktop's. The page hasn't been tried in another browser, with a screen reader or on a real phone.

## The rules

### Risks and the reserve

A risk has at most one shared cause and one precaution, and a chance has at most one decimal place. Risks and causes are independent, apart from the causes that risks share. A risk that lacks a chance or a cost is left out, and the page warns of it. The precautions' prices are shown beside the reserve, and aren't part of it.

- **Proved** (promises.stet): A risk that's left out never changes the reserve, rounded or not. A register has the same one with that row as without it, if its other risks' causes have the same chances.
- **Proved** (forecast.stet): The worst case, the reserve with no precautions and the "Rounded up from" figure are right.
- **Proved** (averages.stet): The average loss is exact, and comes from the same odds as the reserve.
- **Proved** (estimate.stet): The chance of staying within an amount is never overstated. It's too low by at most a trillionth for each risk and cause, and one more.
- **Proved** (findings.stet): Reserves, chances, cuts and a worst case that were worked out for another register, confidence or rounding never count as up to date.

Whenever a register is made or changed, it's **checked at run time** that it spells each cause in one way, no cause has a blank name, its rows have different ids, and it's within [its limits](#limits). The first two checks are proved right, for the spellings that the page recognizes.

### Shared causes

Name a shared cause for risks that can strike only after it, and give it a chance below the grid. Such a risk's own chance applies once the cause has happened. The page warns of a cause that has no chance, and so counts as certain. A cause is forgotten once no risk names it.

Wherever a cause is typed, pasted, imported or opened, two names are one cause if they differ only in these ways:

- They differ in case. I, i, İ and ı count as the same letter.
- They differ in spaces, except that a gap between two digits counts. So "Ground water" is "Groundwater", but "Zone 1 1" isn't "Zone 11".
- They use different quotation marks or apostrophes. All count as the same mark, including „ ‚ « » ‹ › and ʼ.
- They differ in characters that can't be seen, the style of a dash or letter, or how an accent was typed.

Any other difference makes another cause, whose risks count as independent. A typing slip, a missing accent, hyphen or apostrophe, an accent mark that stands in for an apostrophe, or a look-alike letter from another alphabet is enough. So check that each cause is listed once below the grid.

If a saved register spells a cause in several ways, it opens with the first spelling. If they disagree on its chance, it has none, and the page asks for one.

- **Proved** (edits.stet): A risk joins a known cause, and gets its chance, in any spelling that the page recognizes. A risk that names no cause is never given one, and a new cause starts with no chance.
- **Proved** (edits.stet): A renamed cause keeps its risks and its chance. A rename is refused only if the name is blank or another cause's.
- **Proved** (promises.stet): At 90% confidence, if a cause's chance is over 10%, the reserve covers all the risks that are sure to follow it, together. The same goes for any other confidence and what it leaves uncovered.

### Rounding

**Round up to** offers None, 10k, 25k, 50k and 100k, and starts at None.

**Proved** (rounding.stet and promises.stet): Rounding gives the next multiple of the step, or the sum of all the costs if that's less. It never lowers the reserve, adds less than one step, and changes nothing at None or at a multiple, such as 0k.

So risks that cost 650k in all get 650k and never 700k, and the page says why. That sum is before precautions, so a rounded reserve can be above the worst case. Whenever rounding has raised the reserve, the exact figure is given beneath.

The rounded figure is then the reserve everywhere: in the summary, "Down from", the bar under the grid, the charts, the chance of going over, and plans. In **Every total**, the badge is on the highest total that the reserve covers. Prices, the budget, the average loss, the worst case and "Pays for itself?" aren't rounded.

### Precautions

A precaution has a price, and a chance or a cost that's left after it. Space takes or drops it, and its row says whether it pays for itself on average and how far it cuts the reserve. It can't make its risk worse, so a higher figure after it is struck out and ignored. One with no price can be taken, and adds nothing to the precautions' cost.

Mark a precaution as **Decided** if it's already bought, required or ruled out. Click its box, or press Space or Enter in that cell, which is the one place in a row where Space doesn't take or drop. You can still switch it by hand, and "With no precautions" still means none at all. Marks are saved, undone and kept with the register, and exported as a yes or no column called Decided. Older saves and files have none. Clearing all of a precaution's cells clears its mark.

- **Proved** (forecast.stet): A row's cut is exactly the rounded reserve without its precaution less the rounded reserve with it, while the others stay as they are.
- **Proved** (paying.stet): A precaution's saving is the fall in the average loss. It pays for itself if that's more than its price, and not otherwise.
- **Proved** (paying.stet and precautions.stet): **Take just those that pay** gives the lowest average loss plus prices of any choice among the priced, undecided precautions. It drops any undecided one that has no price, so it can still leave you worse off than you were.
- **Proved** (precautions.stet): That button and **Take none** leave every decided precaution as it is.

### The budget and plans

The budget for precautions is optional, and in whole thousands. Blank means no limit, and 0 means no spending. Any other entry is refused, and the budget stays as it was. Only a plan is bound by it, but the page says by how much the precautions taken pass it.

**Find a plan** searches among the *open* precautions, which are priced, undecided, and on a risk with a chance and a cost. It names each undecided one that it passed over for a missing figure. A choice *fits* if the prices of all that it has taken, open or not, come to no more than the budget. Its *sum* is the reserve, at your confidence and with your rounding, plus those prices.

- **Proved** (plan.stet): A plan fits, and only takes or drops open precautions. It can't be taken on a different register, confidence, rounding or budget.
- **Proved** (plan.stet): Its figures, now and with the plan, are right. Taking it gives the reserve, prices, average loss and worst case that it showed.
- **Proved** (plan.stet, against the definitions in choices.stet): With up to 12 open precautions, a plan is the best, so no choice that fits has a lower sum. Ties go to the lower average loss plus prices, and then to fewer changes.
- **Proved** (plan.stet): With more, a plan never counts as the best. It's still no worse than any of these that fits: your present choice; just those that pay, none or all of the open ones; and the plan with one taken, dropped or swapped for another.
- **Proved** (choices.stet): A search is refused if the prices that must stay pass the budget, and not otherwise. The amount over is exact.

The page gives that amount, or says whether the plan is the best or a better one may exist. Any tie that's left is settled by the rows' names and figures, so row order never affects the plan.

A search runs in the background until it ends, shows its progress and can be cancelled. The plan lists what to take and what to drop, and changes nothing by itself. **Take this plan** applies it, as one Undo, and if there's nothing to change the page says so instead. Any change to the register, the confidence, the rounding or the budget, from any tab, withdraws the plan or ends the search. Undoing that change doesn't bring it back, and a plan doesn't outlast a reload.

### Editing in either grid

A click, a double click or a tap acts on the cell, switch, mark or button that was under the pointer when it was pressed, even if the press ends an edit that reorders the rows. Space and typing then reach that row and no other. Pressing on a cell selects it alone, and doesn't move the page, even if the cell is partly hidden. Dragging selects several, once the pointer has moved more than 5 pixels.

The cell that you move to by the keyboard is always in sight, clear of the bar that shows the reserve. It's followed if a key sends its row elsewhere in a sorted grid.

In an edit, Up or Down keeps it and moves one row. Left or Right keeps it and moves one column if it began by typing over the cell, and otherwise moves the caret. At the grid's edge the edit is kept, and the cell stays selected. A bad entry stays open with its message. With Shift, Control, Alt or Command held, an arrow doesn't end an edit. A click elsewhere on the page keeps the edit and ends it.

While a list of causes shows, Up and Down choose among them. It appears as soon as what's typed matches one, or at a click in the field or Alt+Down. Escape closes it.

An edit stays open while you're in another tab or window, with its text and caret, and saves nothing. When you return, the keys act as if you'd never left.

What you type reaches only the cell and the register that you typed it for, even in a tab that was frozen and hears of several changes at once. So an open edit is discarded, with its message, when the register is replaced by an import, by New, or by undoing or redoing either, in this tab or another. Any other change leaves it open, unless its risk or cause has gone. The grid then says that it wasn't kept.

### Pasting risks

In the risks' grid, lines that lie over rows change those rows, as they're shown. The remaining lines become new risks, with their precautions neither taken nor decided, and the page says how many. A remaining line that's wholly blank adds nothing. Cells that fall on the columns from Take on are skipped, and counted in that message. An empty register takes a paste wherever the focus is, outside a field or a dialog, starting at the Risk column. A paste into an open edit, or into the causes' grid, adds no rows.

One Undo takes back the whole paste. If it's refused, as it is for a bad cell or a line that's wider than the grid, nothing changes and the page says why.

**Proved** (edits.stet): A paste's new risks come last and in order, and rows that it doesn't lie over stay as they are. Once its lines have been read, it's refused if the result would pass either of the register's limits, and not otherwise.

### Importing and exporting

Export the example to get a CSV template. An import finds its columns by their headings, whatever their case or spacing, and skips any others.

Nothing is converted, and figures are taken as percent or thousands if their heading gives no unit. A file is refused if a column of chances or amounts has anything in it, and its heading has round brackets that hold anything but one of these, in any case or spacing. The message names the heading and the unit that's needed.

- Chances may be in % or percent.
- Amounts may be in k, thousands, 000, 000s or '000, with a straight or curled apostrophe, and at most one £, $ or € before or after.

An import brings a warning, which names the heading and stays until it's dismissed, for each of these columns:

- A filled column was skipped, or its heading has some other note, as “Risk (name)” and “Cost (k) at worst” do.
- A column of chances looks like fractions, since it has no unit, in its heading or in any cell, and its figures are all 1 or less, and not all 0. The warning says that 0.3 is read as 0.3%, not 30%. Typing and pasting bring no such warning.

### Saving, Undo and replaced registers

Each change is saved as it's made. The browser asks before you leave while a cell is being edited, or after a save has failed. Undo lasts only until a reload, or another tab's change. The confidence, the rounding and the budget are remembered in the browser and shared by its tabs, and aren't part of the register, of Undo or of an export.

Whenever New or Import replaces a register, it's kept in the browser, unless it's empty or the example, whichever precautions are taken or decided. If it can't be kept, as when the browser's storage is full, the page asks before replacing it. The New menu lists the kept registers, each by its first risk's name and its number of risks. Choosing one opens it exactly as it was, without unlisting it or changing the confidence. That's a replacement too, and can be undone.

**Proved** (kept.stet): When a register is kept, it heads the list, unchanged and only once, and the four newest of the rest follow, newest first. An older one stays if it's the one being opened, and not otherwise.

So the list has up to five, or six from when the oldest is chosen until another is kept. Two registers count as the same if they have the same rows in the same order, with the same precautions taken and decided, and the same chances for their causes.

## Limits

- A register holds up to 200 risks, whose costs add up to at most 1,000,000 thousands, since every total up to that sum is worked out. That limit covers the whole Cost column, even risks that are left out.
- A file of more than 2,000,000 bytes, or one that isn't UTF-8, can't be imported.
- A large register is worked out in the background, with the old figures dimmed. At both limits the reserve took about 3 seconds, and each precaution's cut a second more. A new confidence starts the work again, as does a new step for rounding.
- An exact tie between a total's chance and the confidence can take many minutes in a large register, and one has taken seven. One risk of 10% that costs more than all the rest makes such a tie at 90% confidence. Moving the confidence by 0.1% usually avoids it, and you can do that while it's working.
- A search works out the reserve for each choice that fits, so its time grows with the risks, their costs and the choices. These times are from Chromium on a 4-core machine. Those marked \* are scaled up from the start of a run.

  | Risks | Their costs | Open | A plan took |
  |-|-|-|-|
  | 60 | 10,000k | 30 | 1 to 2 seconds, or up to 25 if every choice has an exact tie |
  | 60 | 10,000k | 12 | 10 seconds, or 5 minutes\* if every choice has an exact tie |
  | 100 | 50,000k | 50 | 20 seconds |
  | 200 | 100,000k | 30 | 45 seconds |
  | 200 | 10,000k | 200 | 3 minutes, in four rounds |
  | 200 | 1,000,000k | 12 | 1½ hours\* |
  | 200 | 1,000,000k | 200 | 2½ hours\* for each round |

  Twelve open precautions have 4,096 choices, which are all tried. With more, a round tries each single change and each swap, and rounds go on until one finds nothing better. Marking some as decided shortens either kind, though going from 13 to 12 lengthens it.
- The causes' grid can say "Changed 4 cells" after a paste or Delete that it refused, though nothing has changed. That's a known bug.
- Ditto marks in a paste can join lines. A cell that's just `"` is read as the start of a quoted one, which runs on to the next such mark, so a risk can end up in another's cell.
- Exported rows are for importing, and not for pasting. They have a Cause chance column that the grid lacks, so the later cells would land one column out.
- An input method, as for Japanese or Chinese, needs an edit opened first, by Enter, F2 or a double click. Typing over a cell with one doesn't begin an edit.
- If the saved register can't be read, the page says so and shows the example. That save is replaced at the next change. It isn't among the kept registers, and the page offers no way to get at the browser's copy of it. A list of kept registers that can't be read shows as empty, and is replaced when the next one is kept.

## The code

    stet test              # runs the tests, most of which need Chromium
    stet test --scripts    # runs the scripts in test/ too, which need Python
    stet prove             # proves the claims
    stet release           # writes the site to site/dist

**The rules** are the files in site/src that have no vars or views, and odds.stet is the one to read first. The quick estimates of estimate.stet nearly always settle the reserve, and when one is too close to call, exact.stet counts the outcomes in integers of any size. register.stet and odds.stet define three sums of costs: all that are typed, those that count before precautions, and those left after them. precautions.stet takes and drops precautions, and risk_columns.stet says what each column is and how cells change a risk. For plans, read choices.stet and then plan.stet. The longer proofs are in site/src/proofs.

**The state** is in store.stet, outlook.stet and planning.stet. New and Import call `start` in views/replacing.stet, which has the store keep the old register and save the new one. The save counts replacements in its `Edition`, which tells a row from one that has taken its place.

**The views** are in site/src/views. sheet.stet draws either grid's table, and each of a grid's other jobs has a file:

| File | Its job |
|-|-|
| keys.stet | It says what the keys do. |
| presses.stet | It has every listener for a press, and gives their order. It keeps a click with what was pressed by sending the click on, which is the only reason that the page uses the browser's Navigation port. |
| scrolling.stet | It decides when a grid scrolls. |
| edit_guard.stet | It protects an open edit when the person leaves the page or the tab. |
| grid_news.stet | It decides what the line under the grid holds back. |

**The tests** share their helpers. pages.tests uses the page's controls, grids.tests names the columns and uses the cells, screen.tests and visits.tests go by places in the window, and sample_rows.tests and csv_files.tests write and read registers. The slow models are the files whose names begin with `slow_`. Like the spec functions, they're kept apart from the code that they check, however alike they look. sessions.tests makes changes from two tabs, some of which overtake the work, and reads back the summary, the cuts and the verdicts.

The scripts run the built site, through test/built_site.py. test/largest_register.py uses real workers and the real clipboard, and gives a plan for sixty risks a minute. test/other_tabs.py leaves an edit for a real tab.

The page uses Stet's data_table, tabs, menus, dialog, toasts, tooltips, shortcuts, combobox, uploads, icons and undo. Four parts were left:

- data_table's `Grid` view takes the space bar as the start of an edit. views/sheet.stet stands in for it, around the package's own cursor, rows and editor.
- The `Combobox` view takes Up and Down even when it shows nothing. views/risk_editor.stet has a field of its own, with that widget's list.
- extra/sortable isn't needed, since row order changes no figure, and the headers sort.
- extra/panes suits a layout that fills the window, and this page scrolls.
