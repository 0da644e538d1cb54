# Quartermaster

A board of sales deals that forecasts the quarter, and accounts for every change in that forecast since an earlier review. It's a web page with no server, written in Stet. Stet's pages are experimental, and this one has only been tried in Chromium.

    stet run --watch    # serves it at http://127.0.0.1:8080 (needs Node 22.15 or later)
    stet test           # runs the tests, some of them in Chromium
    stet prove          # proves the claims
    stet release        # writes the site to site/dist, for any folder of a static host

## Using it

A first visit shows a sample team with six weeks of reviews. "Start with my own deals" clears it.

- **Board.** Drag deals through the stages, or press Space on a card's handle and use the arrows. Click a deal to edit it. Each stage's odds are at the top of its column. Ctrl+Z undoes an edit.
- **Forecast** has the weighted totals by quarter and salesperson.
- **Quotas** says who's short in a quarter, and by how much. Pick a quota to change it, or use "Set a quota" for someone who has no row. The Board, Forecast and Reviews show the quota or the gap too.
- The pencil beside a name, on Forecast or Quotas, renames that salesperson.
- **Save snapshot** at each review. **Reviews** lists the snapshots and charts them.
- **Changes** compares two snapshots, or one with the live board. It has a waterfall, a line for each change, the deals that keep slipping, and how the gap to quota moved. "Copy as text" gives all of that for an email.
- The folder button imports and exports deals as CSV, and makes and restores backups. Everything is kept only in the browser, so download a backup now and then.

## The rules that it keeps

No proof covers what a screen draws. So that each screen passes the right deals to these rules, and shows their answers, is only tested. A proof is about a call that returns, and totals are checked for overflow at run time.

**The listed changes add up to the difference between two forecasts, to the cent.**

- Proved, for any two pipelines, for one quarter or all, and for one salesperson or all: the lines add up to the difference, and each deal's lines add up to that deal's own difference. Each line is under its own reason, just once, and the subtotals add up too. A win or a new deal never lowers the forecast, and a loss or a deletion never raises it. A line's reason is something that happened to its deal between the two.
- Proved, for the whole team and all quarters: every deal that's newly won or lost has just one line under Won or Lost, and no other deal has any. In any view, New has only open deals, and a line for a new deal that's won or lost is for its whole amount or $0.00.
- Only tested: how a deal's difference is shared among its reasons, which is compared with a plain model, and which other lines of $0.00 are listed.

**A deal counts in only one quarter, and a lost deal counts in none.**

- Proved: a deal counts in the quarter of its closing date and for its own salesperson, and for no other. A lost one adds nothing to any weighted total. The quarters add up to the whole, and so do the salespeople and the stages. A weighted value is the amount times the odds, to the nearest cent.
- Proved: no two deals in a pipeline share an id. Putting, moving or removing a deal changes no other deal and no odds, and makes no other deal appear. Setting a stage's odds changes no deal and no other stage. A form changes just the fields that were edited in it.
- Checked at run time: saved deals are refused as they're read if two share an id, or an amount or the odds are out of range. The check of ids is proved to refuse just the lists that repeat one, and to leave the others as they are.
- Only tested: that each control makes the edit that it should, where a moved deal lands, and the figure for "If every open deal is won".

**Editing a deal or a stage's odds never alters a saved snapshot.**

- Proved: a snapshot holds an exact copy of the deals, the odds, the quotas and the names that it's given.
- Proved, under Stet's experimental model of a page: a snapshot's file is only written under a key that has been found empty, and only erased after the person has said yes to a question. That's about one tab. That tabs take turns to restore is only tested.
- Checked by the compiler, for every handler and task: only saving a snapshot, restoring a backup, loading the sample or emptying the board can reach the code that stores a file. Only those last three and a snapshot's Delete button can reach the code that erases one. The one exception is the request for the browser's lock, which Stet counts as storage. No edit can reach `Snapshot.new`, or `start_over`, which replaces all the deals.
- Proved: reading a file gives the snapshot that its text holds, even if the page had another in memory under that id.
- Only tested: that the snapshot is taken of the board as it stands, that the right one is erased, and that the page reads every file again after each change and shows what it has read.

**Unreadable deals are never replaced without a yes.**

- Proved, under that same model: an edit is only saved after the saved deals have been found readable. They're only replaced as a whole after a yes, or after it's been found that none are stored. The compiler checks that there's no other route to storage, apart from those for snapshots and the lock.
- Only tested: finding whether they're readable, refusing a snapshot, saying why, and the download.

**Importing a fresh export, with only its names changed, never adds a deal or moves a forecast.**

- Only tested, on generated boards. The matching of rows to deals is also compared with a plain model.

**The deals that keep slipping are flagged.**

- Proved: given a run of reviews, a deal is flagged just when it's open in the last one and its date has moved later at two or more of them. It's flagged once, with the right number of slips.
- Only tested: which reviews make up that run, the dates that are shown, the order of the list, and the quarters that a flagged deal is listed in.

**When both sides have a quota, the rows' effects add up to the difference between the two gaps, to the cent.**

- Proved, for any two pipelines, for the team or one salesperson: the effects lead from the earlier gap to the later. There's one row for each person in view whose forecast or quota differs, and none for anyone else. Each has that person's own change in forecast, old and new quota, and effect. The rows have effects just when both sides have a quota, and there's an account just when either has.
- Proved: the team's quota is the sum of that quarter's quotas, or none if there are none, and "All quarters" has none. A gap is the forecast less the quota. Won and the open amounts are the sums of those deals, and attainment and coverage are rounded down. Nobody reaches 100% or Made with a cent left to win, or 1.0× if winning every open deal would leave them short. The people listed for a quarter are just those with a quota or a deal that counts, once each.
- Only tested: the order of the names, the wording, the list of who's short, the chart's mark, and which quarters are on offer.

**Changing a quota never moves a forecast, a deal's line in Changes or a saved snapshot.**

- Proved: setting or clearing a quota changes just that one, and copying fills in just the missing ones. Neither changes a deal or the odds, and a forecast, and the sum of each deal's lines, depend on nothing else. What's said above about snapshots covers these edits too.
- Only tested, on generated boards: that each of a deal's lines is the same with any quotas as with none.

**No edit to deals or odds, and no import, changes a quota.**

- Proved: putting, moving or removing a deal, or setting the odds, leaves the quotas as they were.
- Checked by the compiler, for every handler and task: only the quota's form, the copy button and the sample can reach the code that sets or copies a quota, and only the rename form can reach the code that renames.
- Only tested: that Undo, a backup and a reload bring back the right quotas, and that a name keeps its spelling.

**A rename changes nobody's forecast, quota or gap, nor the team's.**

- Proved: a rename gives that one person the new name, on every deal and quota of theirs. Everyone else on the board, or on the list of people that it's given, keeps their name, and nothing else about a deal, a quota or the odds changes. It's refused just when the name is empty or matches another's, and then it changes nothing.
- Proved, for one quarter or all, and for each person and the team: the forecast, the quota and the gap are the same after a rename, and the same when a snapshot is shown under today's names. Each name stands for one person and each person has one name, so nobody is merged or split. No other edit to a pipeline changes who a name stands for.
- Only tested: tidying spaces, which names match, that the list is that of "Whose deals", that the chosen person and an open form follow a rename, and Undo, other tabs and backups.

**A rename alone never gives a line in Changes, or a row in "Against quota".**

- Proved: two copies of a board that differ only by renames, made or undone, give no line and no row in any view, once both are under the same names.
- Only tested: that each screen puts the snapshots under today's names, and, on generated boards, that a rename among other changes adds no line or row and takes none away.

It's also proved that a notice is shown if the browser refuses to erase a snapshot.

Everything else is only tested: the charts, dragging, Undo, using several tabs, a full storage, the questions before erasing or leaving, and reading amounts, CSV and backups. A slow or refused read or erase is tested with a fake in place of the browser's files. A missing lock is tested with a fake too, and a refused one in Chromium.

## Quotas

- A quota belongs to one salesperson and one quarter. Its amount is read as a deal's is. Blank clears it, and $0 is a real one. The team's is the sum of its people's, or none if nobody has one, and everyone's deals count toward it.
- The quarter pickers offer today's quarter, the next four, and any that has a deal or a quota, on the board or in a snapshot.
- Someone who has only a quota is a salesperson like any other, in the pickers, the form's suggestions and Forecast's table.
- "Copy from the quarter before" fills in just the missing quotas, as one step for Undo.
- Changing a quota is an edit like any other. So just after a review it makes Changes start from that review, as any edit does. Snapshots and backups carry quotas, and older ones have none. The CSV has none.
- A tab that's still running the page from before quotas drops them at its next edit, so reload open tabs after updating.
- Quotas has a row for everyone with a quota or a deal that counts in the quarter, whichever salesperson is chosen elsewhere. The team's row is on every page, there and on Forecast.
- The gap is the forecast less the quota. Attainment is won ÷ quota, rounded down to a whole percent, and a $0 quota has none. Coverage is the open deals' full amounts ÷ what's left to win, rounded down to a tenth, or "Made" once the won deals reach the quota.
- Quota figures are for one quarter. With "All quarters" chosen, Board, Changes and Reviews show none, and Quotas shows today's quarter. An opened snapshot always lists all its quotas, as it does its deals.
- Forecast marks the team's quota in each quarter that has one, even if that has no deals. A chart with any such mark has its forecasts under the columns, away from the lines.
- If Forecast's chart is too wide, it opens on today's quarter. If that has no column, it opens on the next that has, or else on the last.
- "Against quota", under Changes, has a row for each salesperson in view whose forecast or quota differs. Going from no quota to $0 is a difference. A row's effect is the change in forecast less the change in quota, where a missing quota counts as $0. If either side has no quota in view there are no effects, and if neither has, there's no section.

## Salespeople's names

- Each row on Forecast and Quotas can rename its salesperson. The new name goes on all their deals, won and lost too, and on their quotas in every quarter.
- It's the same person. "Whose deals" offers them once and keeps them chosen, and their past figures on the Board, Changes and Reviews follow them. That holds through Undo and Redo, even if a snapshot was saved in between, and in other tabs, even in a form that's open.
- A rename alters no saved snapshot. An opened one has the names that it was saved with, and says who has been renamed since.
- Spaces are tidied, and changing just the capitals is fine. A blank name is refused, and so is the name of anyone else under "Whose deals", whatever its capitals. So a rename never merges two people.
- The old name is then free. Typed or imported later, even from an older export, it's a new salesperson.
- If Undo or Redo gives someone a name that another person has in a snapshot, that other person is shown as "Bo (2)", so that the two stay apart.
- A rename is one step for Undo, and an edit like any other. So just after a review it makes Changes start from that review. Backups carry renames. If the page opens on unreadable deals, people have the names of the last snapshot.
- A tab that's still running the page from before renames forgets them at its next edit, and Changes then shows them as reassignments. So reload open tabs after updating.
- Anyone under "Whose deals" keeps their spelling when it's typed or imported, even with no deal or quota left. If older data has one name in two spellings, those are two people, and each is reached by typing theirs exactly.
- Forecast, Quotas and the pickers order names without regard to capitals or accents, with "Rep 2" before "Rep 10".

## What the brief left open

- Quarters are calendar quarters, and money is in US dollars, under a trillion for a deal. The stages are fixed. Odds are whole percentages, and a won deal counts in full. Each deal is rounded by itself, with half a cent going up.
- The brief's six reasons can't explain every difference. So there are six more, shown when they occur: moved back, pulled in, reopened, reassigned, odds changed and deleted.
- A deal that changed in several ways gets a line for each, worked out in this order: salesperson, date, amount, stage, odds. So one that leaves a quarter takes its old value with it, and its other changes show in the new quarter. A lost deal has one line, and so does a new one.
- A deal that's missing from the earlier side and closed in the later is under Won for its whole amount, or under Lost for $0.00. Its line says that it's new, and gives its amount. It's listed only for its own quarter and salesperson, or for all. New has just open deals.
- A postponement within a quarter is listed at $0.00.
- A slip is a closing date that's later than at the review before, and the live board counts as the latest review. An open deal is flagged at its second slip, counting all the reviews up to the end of the comparison.
- Winning a deal doesn't change its date. If that's in another quarter, the page offers to close it today.
- An export's last column is Id, which an import doesn't need. A row with the Id of a deal on the board updates that deal, name included, and the deal keeps its history. Any other row is matched by name among the deals that no Id in the file picks. Failing that it's new, and the page gives it an id.
- An import is refused, with the line, if two rows pick one deal, or if a row would end up with another deal's name. Swapping two names is fine. The form refuses another deal's name too.
- An import deletes nothing, and takes nothing from a file that has a bad row. Its dates are written as 2027-03-31.
- The form and an import refuse a closing date before 1900-01-01. Saved data with such a date still opens, but its export can't be imported until that date is corrected.
- Deals that are added to the sample count along with it, and "Start with my own deals" erases them too, after a question.
- Reviews are in order of the device's clock. One that's saved while that's wrong stays out of order, which affects the slips.
- An amount that could be two numbers, such as 12,50 or 250.000, is refused.
- Undo covers the last 100 edits to deals, odds, quotas and names, until a reload or another tab's edit. It doesn't cover snapshots.
- If the browser's storage is full, a snapshot isn't saved, and its dialog says so. An edit or an import stays on the screen with a warning, and is saved with the next edit that fits. But if another tab has saved meanwhile, this one saves no more edits until it's reloaded, so export its deals first. Until then it also doesn't notice that the saved deals have become unreadable, though it leaves them as they are.
- The browser asks before a tab is closed on an unsaved edit, a changed form, the snapshot dialog or a restore.
- While the saved deals are unreadable, edits, imports and new snapshots are refused, and the page says why. The warning offers the unreadable text as a download, exactly as it's stored. Restoring a backup, loading the sample or emptying the board ends this, after the usual question.
- A backup leaves out whatever can't be read, and a restore erases it. The page says so beforehand.
- A restore stores the backup before it erases any snapshot, so it needs room for both sets. If that isn't there, it says so and changes nothing. Closing the tab midway can leave some of both sets, and restoring again mends that. Tabs take turns, by a lock that browsers only have on https or localhost, so don't serve the page over plain http. Where the browser has no lock, or refuses it, restoring and emptying go ahead without one, and two tabs that do so at once can erase each other's snapshots.
- Every snapshot in a backup is restored. One whose id is already in use gets a new id. A backup's names aren't checked, so one that's edited by hand can have a blank salesperson.

## The code

- site/src/rules has plain types and functions, with their claims. Start at changes.stet, at standing.stet for quotas, or at names.stet for renames.
- site/src/state has what's saved, and what's being looked at.
- site/src/views has the screens, each beside its styles and page tests.

It uses Stet's look, sortable, data_table, undo, dialog, toasts, tooltips, shortcuts, combobox, uploads, avatar and icons. Two parts that might fit were left out. The screens are links and not widgets/tabs, so that Back works. The data commands are in a dialog and not widgets/menus, since they need explanations and room for errors. Snapshots are kept with Storage and not storage.records, since no claim can limit who writes through that. This copy of Stet has no part for charts, so those are plain markup and CSS.
