# Risk register with reserves

A web page that turns a project's risks into the chance of every total loss, reads off the reserve for the confidence that you choose, shows which precautions shrink it, and finds the best plan of them within your budget. It has no server, and keeps your register in the browser. It's written in Stet, whose pages are experimental, and has been tried only in Chromium.

    stet run --watch    # serves it, and prints its address
    stet test           # runs the tests, most of which need Chromium
    stet prove          # proves the claims
    stet release        # writes the site to site/dist

## Using it

It opens on an example. Edit that, or choose **Start your own**.

- **Type risks into the grid,** as in a spreadsheet. Each has a chance in percent and a cost in whole thousands.
- **Name a shared cause** for risks that can strike only after it, and give it a chance below the grid. Such a risk's own chance applies once the cause has happened. Otherwise risks and causes are independent.
- **Describe a precaution** by its price, and the chance or cost that's left after it. **Space** takes or drops it. Its row says whether it pays for itself on average, and how far it cuts the reserve while the others stay as they are.
- **The reserve** is the least amount that covers the total loss with at least your confidence, rounded up if you ask. The precautions' prices are shown beside it, and aren't part of it.
- **Find a plan,** below the grid, looks for the precautions that make the reserve plus their prices the lowest.

There's also undo, and CSV import and export. Export the example to get a template.

### Spellings of a cause

Wherever a cause is typed, pasted, imported or opened, two names are one cause if they differ only in these ways:

- In case. I, i, İ and ı count as the same letter.
- In spaces, except that a gap between two digits counts. So "Ground water" is "Groundwater", but "Zone 1 1" isn't "Zone 11".
- In which quotation mark or apostrophe they use. All count as the same mark, including „ ‚ « » ‹ › and ʼ.
- In characters that can't be seen, the style of a dash or letter, or how an accent was typed.

[Any other difference makes another cause](#limits).

### Rounding the reserve

**Round up to** offers None, 10k, 25k, 50k and 100k, and starts at None. Like the confidence, it's remembered in the browser and shared by its tabs, and isn't part of the register, of Undo or of an export.

With a step chosen, the reserve goes up to the next multiple of it. One that's already a multiple stays, as does 0k. Whenever rounding has raised it, the exact figure is given beneath.

**Rounding stops at the sum of all the costs,** since the brief says that the reserve never exceeds that. So risks that cost 650k in all never get a reserve of 700k. They get 650k, and the page says why. The sum counts only risks that have both a chance and a cost, so one that's left out never moves the reserve. A chance of 0% counts, and the costs are taken before any precautions, so a rounded reserve can be above the worst case.

The rounded figure is then the reserve everywhere: in the summary, the bar under the grid, the charts, the chance of going over, and plans. "Down from" and each row's cut compare rounded reserves. In **Every total**, the badge is on the highest total that the reserve covers. Prices, the budget, the average loss, the worst case and "Pays for itself?" aren't rounded.

### The budget

The budget for precautions is optional, and in whole thousands. Blank means no limit, and 0 means no spending. Any other entry is refused, and the budget stays as it was. Like the confidence, it's remembered in the browser and shared by its tabs, and isn't part of the register, of Undo or of an export. When the precautions taken cost more, the page says by how much. Only a plan is bound by it.

### Decided precautions

Mark a precaution as **Decided** if it's already bought, required or ruled out. Click its box, or press Space or Enter in that cell, which is the one place in a row where Space doesn't take or drop. Plans, **Take just those that pay** and **Take none** leave it as it is, and you can still switch it by hand. "With no precautions" still means none at all.

Marks are saved, undone, kept and exported with the register, as a yes or no column called Decided. Older saves and files have none. Clearing all of a precaution's cells clears its mark.

### Finding a plan

**Find a plan** searches among the *open* precautions: those that are priced, undecided, and on a risk with a chance and a cost. The rest stay as they are, and the prices of those taken count against the budget. If they alone pass it there's no plan, and the page says by how much. It names each undecided precaution that was passed over for a missing figure.

A choice *fits* if its prices come to no more than the budget. The best has the lowest *sum*, which is the reserve, at your confidence and with your rounding, plus the prices. Ties go to the lower average loss plus prices, and then to fewer changes. Any that's left is settled by the rows' names and figures, so row order never affects the plan.

- **With up to 12 open precautions,** the plan is the best that fits, and says so.
- **With more,** it says that a better one may exist. Its sum is no higher than any of these that fits: your present choice, and just those that pay, none or all of the open ones. No taking of one, dropping of one, or swap of one for another both fits and lowers its sum.

A search runs in the background, shows its progress and can be cancelled. The plan changes nothing by itself. It lists what to take and what to drop, and gives the figures now and with the plan. **Take this plan** applies it, as one Undo, and if there's nothing to change it says so instead. Any change to the register, the confidence, the rounding or the budget, from any tab, withdraws the plan or ends the search. Undoing that change doesn't bring it back, and a plan doesn't outlast a reload.

### Arrows in an edit

In both grids, Up or Down keeps the edit and moves one row. Left or Right keeps it and moves one column if it began by typing over the cell, and otherwise moves the caret. At the grid's edge the edit is kept, and the cell stays selected. A bad entry stays open with its message. With Shift, Control, Alt or Command held, an arrow doesn't end an edit.

While a list of causes shows, Up and Down choose among them. It appears as soon as what's typed matches one, or at a click in the field or Alt+Down. Escape closes it.

### An edit and other tabs

In both grids, an edit stays open while you're in another tab or window, with its text and caret, and saves nothing. When you return, the keys act as if you'd never left. A click elsewhere on the page keeps the edit and ends it.

An edit that's still open is discarded, with its message, when the register is replaced by an import, by New, or by undoing or redoing either, in this tab or another. Any other change leaves it open, unless its risk or cause has gone. The grid then says that it wasn't kept.

### Pasting risks

In the risks' grid, lines that lie over rows change those rows, as they're shown. The remaining lines become new risks at the register's end, in order, with their precautions neither taken nor decided, and the page says how many. A remaining line that's wholly blank adds nothing. Cells that fall on the columns from Take on are skipped, and counted in that message. An empty register takes a paste wherever the focus is, outside a field or a dialog, starting at the Risk column.

One Undo takes back the whole paste. If any cell is bad, a line is wider than the grid, or the result would pass either of the register's limits, nothing changes and the page says why. A paste into an open edit, or into the causes' grid, adds no rows.

### Units in an import

Nothing is converted. A file is refused if a column of chances or amounts has anything in it, and its heading has round brackets that hold anything but one of these, in any case or spacing. The message names the heading and the unit that's needed.

- **For chances:** % or percent.
- **For amounts:** k, thousands, 000, 000s or '000, with a straight or curled apostrophe, and at most one £, $ or € before or after.

Chances that look like fractions bring a warning, which stays until it's dismissed. It names the heading, and says that 0.3 is read as 0.3%, not 30%. That's for any column of chances that has no unit, in its heading or in any cell, and whose figures are all 1 or less, and not all 0. Typing and pasting bring no such warning.

### Replaced registers

Whenever New or Import replaces a register, it's kept in the browser, unless it's empty or the example, whichever precautions are taken or decided. The New menu lists the five most recently replaced, newest first, each by its first risk's name and its number of risks. Choosing one opens it exactly as it was, without unlisting it or changing the confidence. That's a replacement too, and can be undone. If a register can't be kept, as when the browser's storage is full, the page asks before replacing it.

Choosing the oldest of five would push it out of the list, so it stays as a sixth until another register is kept.

The same register is listed only once. Two are the same if they have the same rows in the same order, with the same precautions taken and decided, and the same chances for their causes.

## The rules that it keeps

These are **proved** for every register, confidence and rounding. The proofs are about the figures and not the screen, and they don't rule out a calculation that stops with no answer, as from running out of memory. The list after them says what's only tested.

"The sum of all the costs" is that of the risks that have both a chance and a cost, before any precautions.

| The reserve and its figures | Where, in site/src |
|-|-|
| Before rounding, the reserve is exactly the least amount that's enough, even when a total's chance ties with the confidence. | losses.stet, against the definition in odds.stet |
| Rounding gives the next multiple of the step, or the sum of all the costs if that's less. It never lowers the reserve, adds less than one step, and changes nothing at None or at a multiple. | rounding.stet and promises.stet |
| The same register gives the same reserve, whatever the row order. | promises.stet |
| More confidence never lowers the reserve. | promises.stet |
| The reserve never exceeds the sum of all the costs, rounded or not. | promises.stet |
| A risk that's left out never changes the reserve, rounded or not. A register has the same one with that row as without it, if its other risks' causes have the same chances. | promises.stet |
| The worst case, the reserve with no precautions and the "Rounded up from" figure are right. | forecast.stet |
| The average loss is exact, and comes from the same odds as the reserve. | averages.stet |
| The chance of staying within an amount is never overstated. It's too low by at most a trillionth for each risk and cause, and one more. | estimate.stet |
| Reserves, chances, cuts and a worst case that were worked out for another register, confidence or rounding never count as up to date. | findings.stet |

| Shared causes | Where |
|-|-|
| Risks that name the same cause are never treated as independent: the cause happens or doesn't, once for all of them. It has the chance that it was given, or else is certain. | register.stet |
| At 90% confidence, if a cause's chance is over 10%, the reserve covers all the risks that are sure to follow it, together. The same goes for any other confidence and what it leaves uncovered. | promises.stet |
| A risk joins a known cause, and gets its chance, in any spelling that the page recognizes. A risk that names no cause is never given one, and a new cause starts with no chance. | edits.stet |
| A renamed cause keeps its risks and its chance. A rename is refused only if the name is blank or another cause's. | edits.stet |

| Precautions | Where |
|-|-|
| Taking precautions never raises the reserve, whether one or many. | promises.stet |
| A row's cut is exactly the rounded reserve without its precaution less the rounded reserve with it. | forecast.stet |
| A precaution's saving is the fall in the average loss. It pays for itself if that's more than its price, and not otherwise. | paying.stet |
| **Take just those that pay** gives the lowest average loss plus prices of any choice among the priced, undecided precautions. It drops any undecided one that has no price, so it can still leave you worse off than you were. | paying.stet and precautions.stet |
| **Take just those that pay** and **Take none** leave every decided precaution as it is. | precautions.stet |

| Plans | Where |
|-|-|
| A plan never passes the budget, and only takes or drops open precautions. It can't be taken on a different register, confidence, rounding or budget. | plan.stet |
| A plan's figures, now and with the plan, are right. Taking it gives the reserve, prices, average loss and worst case that it showed. | plan.stet |
| With up to 12 open precautions, a plan is the best. No choice that fits has a lower rounded reserve plus prices. Ties go to the lower average loss plus prices, and then to fewer changes. | plan.stet, against the definitions in choices.stet |
| With more, a plan never counts as the best. It's still no worse than any of these that fits: your present choice; just those that pay, none or all of the open ones; and the plan with one taken, dropped or swapped. | plan.stet |
| A search is refused if the prices that must stay pass the budget, and not otherwise. The amount over is exact. | choices.stet |

| Pasting and replacing | Where |
|-|-|
| A paste's new risks come last and in order, and rows that it doesn't lie over stay as they are. Once its lines have been read, it's refused if the result would pass a limit, and not otherwise. | edits.stet |
| When a register is kept, it heads the list, unchanged and only once, and the four newest of the rest follow. An older one stays if it's the one being opened, and not otherwise. | kept.stet |

These are **checked at run time,** whenever a register is made or changed: it spells each cause in one way, no cause has a blank name, its rows have different ids, and it's within the limits below. The first two checks are proved right, for the spellings that the page recognizes.

The proofs stop at these, which are **only tested**:

- **Which names are spellings of one cause.** That's [the rules above](#spellings-of-a-cause).
- **The other chances.** That's the chance of going over the reserve, of one exact total and of each bar, which are worked out from the proved chances of staying within an amount.
- **The screen.** That's all that's drawn, turning figures into bars, curves and text, and that outlook.stet asks about the register, the confidence and the rounding that are on the screen. sessions.tests makes changes from two tabs, some of which overtake the work, and reads back the summary, the cuts and the verdicts.
- **That the figures arrive.** test/largest_register.py runs the built site with real workers and the real clipboard, and gives a plan for sixty risks a minute. It needs Python, and runs with `stet test --scripts`.
- **The rest of a plan.** That's that row order never affects it, that a search ends, which precautions are named as passed over, and that planning.stet searches on the terms that are on the screen, and cancels and withdraws when it should.
- **Which totals are possible,** and so when a chance is written as 0% or 100%, and which total has the Reserve badge.
- **Getting a register in and out.** That's reading what's typed, the keys that end an edit, the budget, choosing and remembering the step, setting Decided marks, adding, changing and removing rows, CSV with its units and warnings, copying cells, reading a paste and changing the rows under it, saving, which registers are kept and which count as the same, storing and listing those, asking before you leave or lose one, and undo.

The tests compare with slow models that visit every outcome, and with figures worked out by hand. It hasn't been tried with a screen reader or on a real phone.

These rules of both grids are **only tested** too, in Chromium, in windows from a small phone's to a desktop's.

- **What you click is what you change.** A click, a double click or a tap acts on the cell, switch, mark or button that was under the pointer when it was pressed, even if the press ends an edit that reorders the rows. Space and typing then reach that row and no other.
- **Pressing on a cell selects it alone, and doesn't move the page,** even if the cell is partly hidden. Dragging selects several, once the pointer has moved more than 5 pixels.
- **The cell that you move to by the keyboard is always in sight,** clear of the bar that shows the reserve. It's followed if a key sends its row elsewhere in a sorted grid.
- **A look at another tab changes nothing in an edit.** test/other_tabs.py tries that with real tabs.
- **What you type reaches only the cell and the register that you typed it for,** even in a tab that was frozen and hears of several changes at once.

## Where the brief was silent

- A risk has at most one cause and one precaution. A chance has at most one decimal place.
- A risk that lacks a chance or a cost is left out, and a cause that lacks a chance counts as certain. The page warns of both.
- A precaution can't make its risk worse. A higher chance or cost after it is struck out and ignored. One with no price can be taken, and adds nothing to the precautions' cost.
- Each change is saved as it's made. The browser asks before you leave while a cell is being edited, or after a save has failed. Undo lasts only until a reload, or another tab's change.
- A cause is forgotten once no risk names it.
- If a saved register spells a cause in several ways, it opens with the first spelling. If they disagree on its chance, it has none, and the page asks for one.
- An import finds its columns by their headings, whatever their case or spacing. It skips any others, and takes figures as percent or thousands if their heading gives no unit. A warning, which stays until it's dismissed, names each filled column that it skipped, or whose heading has some other note, as “Risk (name)” and “Cost (k) at worst” do.

## Limits

- A register holds up to 200 risks, whose costs add up to at most 1,000,000 thousands, since every total up to that sum is worked out. That limit covers the whole Cost column, even risks that are left out.
- Names that differ in any way but [their spelling](#spellings-of-a-cause) are different causes, and their risks count as independent. A typing slip, a missing accent, hyphen or apostrophe, an accent mark that stands in for an apostrophe, or a look-alike letter from another alphabet is enough. So check that each cause is listed once below the grid.
- A large register is worked out in the background, with the old figures dimmed. At both limits the reserve took about 3 seconds, and each precaution's cut a second more. A new confidence starts the work again, as does a new step for rounding.
- An exact tie between a total's chance and the confidence can take many minutes in a large register, and one has taken seven. One risk of 10% that costs more than all the rest makes such a tie at 90% confidence. Moving the confidence by 0.1% usually avoids it, and you can do that while it's working.
- A search works out the reserve for each choice that fits, so its time grows with the risks, their costs and the choices. These times are from Chromium on a 4-core machine. Those marked \* are scaled up from the start of a run.

  | Risks | Their costs | Open | A plan took |
  |-|-|-|-|
  | 60 | 10,000k | 30 | 1 to 2 seconds, or up to 25 if every choice has an exact tie |
  | 60 | 10,000k | 12 | 10 seconds, or 5 minutes\* if every choice has an exact tie |
  | 100 | 50,000k | 50 | 20 seconds |
  | 200 | 100,000k | 30 | 45 seconds |
  | 200 | 10,000k | 200 | 3 minutes, in four rounds |
  | 200 | 1,000,000k | 12 | 1½ hours\* |
  | 200 | 1,000,000k | 200 | 2½ hours\* for each round |

  Twelve open precautions have 4,096 choices, which are all tried. With more, a round tries each single change and each swap, and rounds go on until one finds nothing better. Marking some as decided shortens either kind, though going from 13 to 12 lengthens it.
- Ditto marks in a paste can join lines. A cell that's just `"` is read as the start of a quoted one, which runs on to the next such mark, so a risk can end up in another's cell.
- Exported rows are for importing, and not for pasting. They have a Cause chance column that the grid lacks, so the later cells would land one column out.
- An input method, as for Japanese or Chinese, needs an edit opened first, by Enter, F2 or a double click. Typing over a cell with one doesn't begin an edit.
- If the saved register can't be read, the page says so and shows the example. That save is replaced at the next change. It isn't among the kept registers, and the page offers no way to get at the browser's copy of it. A list of kept registers that can't be read shows as empty, and is replaced when the next one is kept.

## The code

The rules are the files in site/src that have no vars or views, and odds.stet is the one to read first. The quick estimates of estimate.stet nearly always settle the reserve, and when one is too close to call, exact.stet counts the outcomes in integers of any size. For plans, read choices.stet and then plan.stet. The longer proofs are in site/src/proofs. store.stet, outlook.stet and planning.stet hold the state, and views/ draws it. edition.stet tells a row from one that has taken its place. In views/, replacing.stet is the one way to open another register, scrolling.stet decides when a grid scrolls, and presses.stet keeps a click with what was pressed. It does that by sending the click on, which is the only reason that the page uses the browser's Navigation port.

It uses Stet's data_table, tabs, menus, dialog, toasts, tooltips, shortcuts, combobox, uploads, icons and undo. Four parts were left:

- data_table's `Grid` view takes the space bar as the start of an edit. views/sheet.stet stands in for it, around the package's own cursor, rows and editor.
- The `Combobox` view takes Up and Down even when it shows nothing. views/risk_editor.stet has a field of its own, with that widget's list.
- extra/sortable isn't needed, since row order changes no figure, and the headers sort.
- extra/panes suits a layout that fills the window, and this page scrolls.
