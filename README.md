# Quartermaster

A board of sales deals that forecasts the quarter, and accounts for every change in that forecast since an earlier review. It's a web page with no server, written in Stet. Stet's pages are experimental, and this one has only been tried in Chromium.

    stet run --watch    # serves it at http://127.0.0.1:8080 (needs Node 22.15 or later)
    stet test           # runs the tests, some of them in Chromium
    stet prove          # proves the claims
    stet release        # writes the site to site/dist, for any folder of a static host

## Using it

A first visit shows a sample team with six weeks of reviews. "Start with my own deals" clears it.

- **Board.** Drag deals through the stages, or press Space on a card's handle and use the arrows. Click a deal to edit it. Each stage's odds are at the top of its column. Ctrl+Z undoes an edit.
- **Forecast** has the weighted totals by quarter and salesperson.
- **Quotas** says who's short in a quarter, and by how much. Pick a quota to change it, or use "Set a quota" for someone who has no row. The Board, Forecast and Reviews show the quota or the gap too.
- The pencil beside a name, on Forecast or Quotas, renames that salesperson.
- **Save snapshot** at each review. **Reviews** lists the snapshots and charts them.
- **Changes** compares two snapshots, or one with the live board. It has a waterfall, a line for each change, the deals that keep slipping, and how the gap to quota moved. "Copy as text" gives all of that for an email.
- The folder button imports and exports deals as CSV, and makes and restores backups. Everything is kept only in the browser, so download a backup now and then.

## Take care

- Importing an older export overwrites the edits made since, and brings a deleted deal back without its history.
- A card that's dropped off the board still moves, even to Won or Lost.
- Two copies of the site on one host share one board, even in different folders. Emptying one empties both.
- A salesperson whom you pick or type in an open form isn't followed through another tab's rename. Saving the form makes a new salesperson with the old name.
- If the page says that your changes couldn't be saved, download a backup before you reload. An export has no quotas.

## The rules that it keeps

These limits hold for every rule below.

- The proofs are about the sums and the edits, and not about the screens. That each control makes the right edit, and that each screen picks the right deals and shows the right answers, is only tested.
- How a typed or imported name is matched to a salesperson or a deal is only tested. The proofs take two spellings as two people, even if they look alike.
- A total that's too large to hold gives an error, and never a wrong figure. That's checked as the page runs.
- The proofs about storing and erasing are about one tab, and rest on Stet's experimental model of a page.

**The listed changes add up to the difference between two forecasts, to the cent.**

- Proved, for one quarter or all, and for one salesperson or all: the lines add up to the difference, and so do the subtotals. Each deal's lines add up to that deal's own difference.
- Proved: each line is listed once, under a reason that really happened to its deal. A line under Won or New is never negative, and one under Lost or Deleted is never positive. New has only open deals. A deal that arrives already won is listed at its whole amount, and one that arrives lost at $0.00.
- Proved, but only for the whole team and all quarters: each deal that's newly won or lost has just one line under Won or Lost, and no other deal has any.
- Only tested: how the difference is shared among the reasons when a deal changed in several ways, the details under "What happened", and which other lines of $0.00 are listed.

**A deal counts in only one quarter, and a lost deal counts in none.**

- Proved: a deal counts in the quarter of its closing date and for its own salesperson, and for no other. A lost one adds nothing to any weighted total. The quarters add up to the whole, and so do the salespeople and the stages. A weighted value is the amount times the odds, to the nearest cent.
- Proved: no two deals on the board share an id. That doesn't stop one sale from being entered twice, under two names.
- Proved: saving, moving or deleting a deal changes no other deal and no odds, and adds no other deal. Setting a stage's odds changes no deal and no other stage.
- Proved: when an edit to a deal is merged with another tab's, the edited fields are taken and the rest are left alone. Working out which fields were edited is only tested.
- Checked as the page runs: saved deals are refused if two share an id, or if an amount or the odds are out of range.
- Only tested: where a moved deal lands, and the figure for "If every open deal is won".

**Editing a deal or a stage's odds never alters a saved snapshot.**

- Proved: a new snapshot is an exact copy of the deals, odds, quotas and names that it's made from. A saved one is never written over, and is only erased after you've said yes to a question.
- Checked by the compiler: no edit can make, store or erase a snapshot. Only "Save snapshot", restoring a backup, loading the sample and emptying the board can store one. Only those last three and a snapshot's Delete button can erase one.
- Only tested: that a snapshot is made from the board as it stands, that it's read back and shown as it was saved, that the right one is erased, and that tabs take turns to restore.

**Unreadable deals are never replaced without a yes.**

- Proved: an edit is only saved after a check has found the saved deals readable. Restoring, emptying and loading the sample only replace them after a yes, or after a check has found none stored.
- Checked by the compiler: apart from those, only the code for snapshots and for taking turns between tabs can write to storage.
- Only tested: those two checks themselves, refusing a snapshot, saying why, and the download.

**Importing a fresh export, with only the deals' names changed, never adds a deal or moves a forecast.**

- Only tested.

**Capitals, invisible characters, or another kind of space or apostrophe never make a second deal or salesperson.**

- Only tested: the forms on examples, the import and a rename on generated spellings too, and the matching itself on every space, invisible character and cased letter in Unicode. "Matching names" below has the limits.

**An edit that isn't saved never looks saved.**

- Only tested: with every kind of edit, and with generated runs of edits, Undo, a full storage, another tab's saves and reloads.

**No screen or copied text gives a figure for deals that the page never read.**

- Checked by the compiler: a screen can't get the live deals without handling the case that they weren't read.
- Only tested: telling when that is, and what each screen, dialog and the export then do.

**The deals that keep slipping are flagged.**

- Proved: over a run of reviews, a deal is flagged if it's open in the last one and its date has moved later at two or more of them, and otherwise it isn't. It's flagged once, with the right number of slips.
- Only tested: which reviews make up that run, the dates that are shown, the order of the list, and the quarters that a flagged deal is listed in.

**In "Against quota", when both sides have a quota, the rows' effects add up to the change in the gap, to the cent.**

- Proved, for the team or one salesperson: the effects lead from the earlier gap to the later. There's one row for each person in view whose forecast or quota differs, and none for anyone else. Each row has that person's own figures.
- Proved: the section is there if either side has a quota, and has effects only if both do.
- Proved: the team's quota is the sum of that quarter's quotas, or none if there are none. "All quarters" has none. A gap is the forecast less the quota.
- Proved: Quotas lists just those with a quota or a deal that counts, once each. Their won and open amounts are the sums of their deals, and attainment and coverage are rounded down. So nobody reaches 100% or Made with a cent left to win, or 1.0× if winning every open deal would leave them short.
- Only tested: the order of the names, the wording, the list of who's short, the chart's mark, and which quarters are on offer.

**Changing a quota never moves a forecast, a deal's line in Changes or a saved snapshot.**

- Proved: setting or clearing a quota changes just that one, and copying fills in just the missing ones. Neither changes a deal or the odds. So neither moves a forecast, or the sum of a deal's lines. Snapshots are as safe from these edits as from any other.
- Only tested: that each of a deal's lines stays the same, as well as their sum.

**No edit to deals or odds, and no import, changes a quota.**

- Proved: saving, moving or deleting a deal, or setting the odds, leaves the quotas as they were.
- Checked by the compiler: only the quota's form, the copy button and the sample can use the code that sets or copies a quota. Only the rename form can use the code that renames.
- Only tested: that an import leaves the quotas alone, and that Undo, a backup and a reload bring back the right quotas.

**A rename changes nobody's forecast, quota or gap, nor the team's.**

- Proved: a rename gives that one person the new name, on every deal and quota of theirs. Everyone else keeps their name, and nothing else about a deal, a quota or the odds changes. A name that's empty or matches another's is refused and changes nothing, and any other is accepted.
- Proved, for one quarter or all, and for each person and the team: the forecast, the quota and the gap are the same after a rename. So are a snapshot's, when it's shown under today's names. The rename itself never merges two people or splits one.
- Only tested: that "everyone else" includes those who are only in a snapshot, that the chosen person follows a rename, and Undo, other tabs and backups.
- A form follows a rename only for the salesperson that it opened with, and that's only tested. One who was typed or picked in it isn't followed.

**A rename alone never gives a line in Changes, or a row in "Against quota".**

- Proved: two copies of a board that differ only by renames, made or undone, give no line and no row in any view, once both are under today's names.
- Only tested: that each screen puts the snapshots under today's names, and that a rename among other changes adds no line or row and takes none away.

It's also proved that you get a notice if erasing a snapshot is reported as refused.

Everything else is only tested: the charts, dragging, Undo, using several tabs, a full storage, the questions before erasing or leaving, and reading amounts, CSV and backups. A browser that's slow, that refuses to read or erase snapshots, or that has no lock for tabs to take turns by, is only tested with a stand-in.

## Quotas

- A quota belongs to one salesperson and one quarter. Its amount is read as a deal's is. Blank clears it, and $0 is a real one. The team's is the sum of its people's, or none if nobody has one, and everyone's deals count toward it.
- The quarter pickers offer today's quarter, the next four, and any that has a deal or a quota, on the board or in a snapshot.
- Someone who has only a quota is a salesperson like any other, in the pickers, the form's suggestions and Forecast's table.
- "Copy from the quarter before" fills in just the missing quotas, as one step for Undo.
- Changing a quota is an edit like any other. So just after a review it makes Changes start from that review, as any edit does. Snapshots and backups carry quotas, and older ones have none. The CSV has none.
- A tab that's still running the page from before quotas drops them at its next edit, so reload open tabs after updating.
- Quotas has a row for everyone with a quota or a deal that counts in the quarter, whichever salesperson is chosen elsewhere. The team's row is on every page, there and on Forecast.
- The gap is the forecast less the quota. Attainment is won ÷ quota, rounded down to a whole percent, and a $0 quota has none. Coverage is the open deals' full amounts ÷ what's left to win, rounded down to a tenth, or "Made" once the won deals reach the quota.
- Quota figures are for one quarter. With "All quarters" chosen, Board, Changes and Reviews show none, and Quotas shows today's quarter. An opened snapshot always lists all its quotas, as it does its deals.
- Forecast marks the team's quota in each quarter that has one, even if that has no deals. A chart with any such mark has its forecasts under the columns, away from the lines.
- If Forecast's chart is too wide, it opens on today's quarter. If that has no column, it opens on the next that has, or else on the last.
- "Against quota", under Changes, has a row for each salesperson in view whose forecast or quota differs. Going from no quota to $0 is a difference. A row's effect is the change in forecast less the change in quota, where a missing quota counts as $0. If either side has no quota in view there are no effects, and if neither has, there's no section.

## Matching names

- Wherever a deal's or a salesperson's name is typed or imported, every kind of space is taken as an ordinary one, and a name with nothing visible is blank.
- Two names match if they differ only in capitals, in invisible characters, or in straight and curly apostrophes. The letters i, I, ı and İ count as one. Other accents still count, so "Cafe" and "Café" are two names. "Find a deal" and the form's suggestions ignore accents too.
- Other look-alikes are different names. A Cyrillic "А" in place of a Latin "A" makes a second deal or salesperson, and so does another kind of dash.
- Deals and people that are already saved apart stay apart, even if their names match. Each can be edited, exported, imported again and renamed, and is reached by typing its own spelling exactly. A row with no Id that could mean either of two deals is refused. A row that changes only the spaces in its deal's name or salesperson changes neither.
- If a name with nothing visible is already saved, its export can't be imported until that name is corrected.

## Salespeople's names

- Each row on Forecast and Quotas can rename its salesperson. The new name goes on all their deals, won and lost too, and on their quotas in every quarter.
- It's the same person. "Whose deals" offers them once and keeps them chosen, and their past figures on the Board, Changes and Reviews follow them. That holds through Undo and Redo, even if a snapshot was saved in between, and in other tabs, even in a form that was opened on them.
- A rename alters no saved snapshot. An opened one has the names that it was saved with, and says who has been renamed since.
- Spaces are tidied, and changing just the capitals is fine. A blank name is refused, and so is the name of anyone else under "Whose deals", in any spelling that matches. So a rename never merges two people.
- The old name is then free. Typed or imported later, even from an older export, it's a new salesperson.
- If Undo or Redo gives someone a name that another person has in a snapshot, that other person is shown as "Bo (2)", so that the two stay apart.
- A rename is one step for Undo, and an edit like any other. So just after a review it makes Changes start from that review. Backups carry renames. If the page opens on unreadable deals, people have the names of the last snapshot.
- A tab that's still running the page from before renames forgets them at its next edit, and Changes then shows them as reassignments. So reload open tabs after updating.
- Anyone under "Whose deals" keeps their spelling when it's typed or imported, even with no deal or quota left.
- Forecast, Quotas and the pickers order names without regard to capitals or accents, with "Rep 2" before "Rep 10".

## What the brief left open

- Quarters are calendar quarters, and money is in US dollars, under a trillion for a deal. The stages are fixed. Odds are whole percentages, and a won deal counts in full. Each deal is rounded by itself, with half a cent going up.
- The brief's six reasons can't explain every difference. So there are six more, shown when they occur: moved back, pulled in, reopened, reassigned, odds changed and deleted.
- A deal that changed in several ways gets a line for each, worked out in this order: salesperson, date, amount, stage, odds. So one that leaves a quarter takes its old value with it, and its other changes show in the new quarter. A lost deal has one line, and so does a new one.
- A deal that's missing from the earlier side and closed in the later is under Won for its whole amount, or under Lost for $0.00. Its line says that it's new, and gives its amount. It's listed only for its own quarter and salesperson, or for all. New has just open deals.
- A postponement within a quarter is listed at $0.00.
- A slip is a closing date that's later than at the review before, and the live board counts as the latest review. An open deal is flagged at its second slip, counting all the reviews up to the end of the comparison.
- Winning a deal doesn't change its date. If that's in another quarter, the page offers to close it today.
- An export's last column is Id, which an import doesn't need. A row with the Id of a deal on the board updates that deal, name included, and the deal keeps its history. Any other row is matched by name among the deals that no Id in the file picks. Failing that it's new, and the page gives it an id.
- An import is refused, with the line, if two rows pick one deal, or if a row would end up with another deal's name. Swapping two names is fine. The form refuses another deal's name too.
- An import deletes nothing, and takes nothing from a file that has a bad row. Its dates are written as 2027-03-31.
- The form and an import refuse a closing date before 1900-01-01. Saved data with such a date still opens, but its export can't be imported until that date is corrected.
- Deals that are added to the sample count along with it, and "Start with my own deals" erases them too, after a question.
- Reviews are in order of the device's clock. One that's saved while that's wrong stays out of order, which affects the slips.
- An amount that could be two numbers, such as 12,50 or 250.000, is refused. So is a comma in an amount that ends in m, or whose first digit is 0. 1,250 and 1,250k are read as thousands.
- Undo covers the last 100 edits to deals, odds, quotas and names, until a reload or another tab's edit. It doesn't cover snapshots.
- Odds are entered by Enter, or by leaving their field. Until then, the keys for Undo and Redo take back and restore just the typing. After that they do what the buttons do, even in the field.
- If the browser's storage is full, a snapshot isn't saved, and its dialog says so. An edit or an import stays on the screen, and is saved with the next edit that fits. Until then every screen has a notice that can't be dismissed. A backup keeps those edits.
- If another tab saves while this one has unsaved edits, this one can't save again until it's reloaded, and its notice says so. That can also happen to a tab that was left open while the page was updated. Its backup has its own edits and not the other tab's. Until it's reloaded it also doesn't notice that the saved deals have become unreadable, though it leaves them as they are.
- The browser asks before a tab is closed on an unsaved edit, a changed form, the snapshot dialog or a restore.
- While the saved deals are unreadable, edits, imports and new snapshots are refused, and the page says why. The warning offers the unreadable text as a download, exactly as it's stored. Restoring a backup, loading the sample or emptying the board ends this, after the usual question.
- If the page opens on unreadable deals, Board, Forecast and Quotas have that warning and no figures, and an export is refused. Changes and Reviews leave out "Now", and still show, compare and copy the snapshots. A tab that had read the deals before they were damaged goes on showing and exporting them.
- A backup leaves out whatever can't be read, and a restore erases it. The page says so beforehand.
- A restore stores the backup before it erases any snapshot, so it needs room for both sets. If that isn't there, it says so and changes nothing. Closing the tab midway can leave some of both sets, and restoring again mends that. Tabs take turns, by a lock that browsers only have on https or localhost, so don't serve the page over plain http. Where the browser has no lock, or refuses it, restoring and emptying go ahead without one, and two tabs that do so at once can erase each other's snapshots.
- Every snapshot in a backup is restored. One whose id is already in use gets a new id. A backup's names aren't checked, so one that's edited by hand can have a blank salesperson, or two deals with exactly one name. A row with that name and no Id updates the later of them.

## The code

- site/src/rules has plain types and functions, with their claims. Start at changes.stet, at standing.stet for quotas, at names.stet for renames, or at entry.stet for how names are matched.
- site/src/state has what's saved, and what's being looked at.
- site/src/views has the screens, each beside its styles and page tests.

It uses Stet's look, sortable, data_table, undo, dialog, toasts, tooltips, shortcuts, combobox, uploads, avatar and icons. Two parts that might fit were left out. The screens are links and not widgets/tabs, so that Back works. The data commands are in a dialog and not widgets/menus, since they need explanations and room for errors. Snapshots are kept with Storage and not storage.records, since no claim can limit who writes through that. This copy of Stet has no part for charts, so those are plain markup and CSS.
