# Quartermaster

Quartermaster is for a sales manager who's asked every Monday why the forecast moved. Her team keeps its deals on a board, and the page forecasts each quarter from them. She saves a snapshot at each review, and the page then accounts for every change since, to the cent.

It's a web page with no server, so everything is kept only in your browser. It's written in Stet, whose pages are experimental, and it has only been tried in Chromium.

## Start it

Run `stet run --watch`, which needs Node 22.15 or later, and open http://127.0.0.1:8080. A first visit shows a sample team with six weeks of reviews.

- **Board** has the deals in their stages, with each stage's odds at the top of its column.
- **Forecast** has the weighted totals by quarter and salesperson.
- **Quotas** says who's short in a quarter, and by how much.
- **Changes** compares two snapshots, or one with the live board.
- **Reviews** lists the snapshots, and charts the last 12.
- **Your data**, the folder button, imports and exports deals, and makes and restores backups. Download a backup now and then.

## An example

1. Press "Start with my own deals", and then "Erase everything".
2. Press "Add deal" for each of these, and choose Q1 2027 beside the heading. The weighted forecast is $56,000.00.

   | Name | Amount in dollars | Closing date | Salesperson | Stage |
   |-|-|-|-|-|
   | Acme | 80,000 | March 15, 2027 | Ana | Proposal |
   | Dock | 10,000 | March 20, 2027 | Bo | Lead |
   | Fir | 20,000 | March 25, 2027 | Bo | Negotiation |

3. Press "Save snapshot", and then "Save".
4. Drag Acme to Won. Click Dock, and change its amount to 30k. Click Fir, and put it off to April 5, 2027.
5. Open Changes. It draws the account as a waterfall, and "Copy as text" gives it for an email, with the day of your snapshot in place of Mar 1.

```
The Q1 2027 forecast rose by $27,000.00 to $83,000.00.

Mar 1: $56,000.00
Resized: +$2,000.00
  Dock: +$2,000.00 ($10,000 → $30,000, at 10%)
Postponed: −$15,000.00
  Fir: −$15,000.00 (Mar 25 → Apr 5, into Q2 2027)
Won: +$40,000.00
  Acme: +$40,000.00 (Proposal 50% → Won 100%)
Now: $83,000.00
```

## What's proved, and what's only tested

The sums and the edits are proved, which means that they're right for every input. The screens are only tested: that each control makes the right edit, and that each screen picks the right deals and shows the right answers. So is any rule that this section doesn't call proved or checked.

The proofs take two spellings as two people, even if they look alike. Those about storing and erasing are about one tab, and rest on Stet's experimental model of a page. A total that's too large to hold gives an error and never a wrong figure, which is checked as the page runs.

**The listed changes add up to the difference between two forecasts, to the cent.**

- It's proved that the lines add up, and so do the subtotals and each deal's own lines, for one quarter or all and one salesperson or all. Each line is listed once, under a reason that really happened to its deal. Won and New are never negative, and Lost and Deleted are never positive. A deal that arrives closed is under the reason, and has the sum, that "Changes" gives below.
- For the whole team and all quarters, it's also proved that each newly won or lost deal has just one line under Won or Lost, and that no other has any.
- It's only tested how a deal's difference is shared among several reasons, what each line says happened, and which other lines of $0.00 are listed.

**A deal counts in only one quarter, and a lost deal counts in none.**

- It's proved that a deal counts only in the quarter of its closing date and for its own salesperson, at its weighted value, and that a lost one adds nothing. The quarters add up to the whole, and so do the salespeople and the stages.
- It's proved that no two deals share an id, though one sale can still be entered under two names. Saving, moving or deleting a deal changes and adds no other, and changes no odds. Setting a stage's odds changes no deal and no other stage. A merge with another tab's edit takes just the edited fields.
- It's only tested which fields count as edited, where a moved deal lands, and the figure for "If every open deal is won".

**Editing a deal or a stage's odds never alters a saved snapshot.**

- It's proved that a snapshot is an exact copy of the deals, odds, quotas and names that it's made from. It's never written over, and is only erased after a yes. You're told if the browser reports that it refused to erase one.
- The compiler checks that no edit can make, store or erase a snapshot. Only "Save snapshot" and starting over can store one, and only starting over and its Delete button can erase one.
- It's only tested that a snapshot is made from the board as it stands, that it's shown as it was saved, and that the right one is erased.

**The deals that keep slipping are flagged.**

- It's proved that, over a run of reviews, just the right deals are flagged, once each and with the right number of slips.
- It's only tested which reviews make up that run, and the list's dates, order and quarters.

**In "Against quota", when both sides have a quota, the effects add up to the change in the gap, to the cent.**

- That's proved for the team and for each person, as are who has a row, each row's figures, and when there are effects or a section at all.
- The team's quota, the gap and who's listed on Quotas are proved to follow "Quotas" below, and so are the won and open amounts, attainment and coverage. So nobody reaches 100% or Made with a cent left to win, or 1.0× if winning every open deal would leave them short.
- The wording, the list of who's short and the chart's mark are only tested.

**Changing a quota never moves a forecast or a deal's line in Changes. No edit to deals or odds, and no import, changes a quota.**

- It's proved that setting or clearing a quota changes just that one, and that copying fills in just the missing ones. Neither changes a deal or the odds, so neither moves a forecast or the sum of a deal's lines. Saving, moving or deleting a deal, or setting the odds, leaves the quotas alone.
- The compiler checks that only the quota's form, the copy button and the sample can set or copy a quota, and that only the rename form can rename.
- It's only tested that each of a deal's lines stays the same, that an import leaves the quotas alone, and that Undo, a backup and a reload bring back the right ones.

**A rename changes nobody's forecast, quota or gap, nor the team's. Alone, it gives no line or row in Changes.**

- That's proved in every view, for the board and for snapshots that are put under today's names, even across an Undo. It's also proved that a rename changes just that person's name, never merges two people or splits one, and is refused just when the name is empty or matches another's.
- It's only tested that each screen puts the snapshots under today's names, that people who are only in a snapshot count as others, and that a rename among other changes adds no line or row and takes none away.

**Unreadable deals are never replaced without a yes, and no screen or copied text gives a figure for deals that the page never read.**

- It's proved that an edit is only saved after a check has found the saved deals readable, and that starting over only replaces them after a yes, or after a check has found none stored.
- The compiler checks that the only other code that can write to storage is that for snapshots and for the tabs' lock. It also makes each screen handle deals that weren't read.
- Those two checks themselves, and what each screen then does, are only tested.

**Three more rules always hold, and are only tested.**

- Importing a fresh export, with only the deals' names changed, never adds a deal or moves a forecast.
- Capitals, invisible characters, or another kind of space or apostrophe never make a second deal or salesperson. That's tested on generated spellings, and on every space, invisible character and cased letter in Unicode.
- An edit that isn't saved never looks saved. That's tested with every kind of edit, and with generated runs of edits, Undo, a full storage, other tabs and reloads.

A browser that's slow, that refuses to read or erase snapshots, or that has no lock, is only tested with a stand-in.

## The rules

### Deals and the forecast

- Quarters are calendar quarters, and the stages are fixed. Odds are whole percentages, and a won deal counts in full.
- A deal's weighted value is its amount times its odds. Each is rounded to the nearest cent by itself, with half a cent going up.
- Money is in US dollars, under a trillion for a deal. An amount that could be two numbers, such as 12,50 or 250.000, is refused. So is a comma in one that ends in m, or whose first digit is 0. 1,250 and 1,250k are read as thousands.
- A closing date before 1900-01-01 is refused, though saved data that has one still opens.
- Winning a deal doesn't change its date. If that's in another quarter than today's, the page offers to close it today.
- The quarter pickers offer today's quarter, the next four, and any that has a deal or a quota, on the board or in a snapshot.
- If Forecast's chart is too wide, it opens on today's quarter. If that has no column, it opens on the next that has, or else on the last.

### Editing and Undo

- Drag a card to move it, or press Space on its handle and use the arrows. Clicking its handle and then another place moves it too. Take care: a card that's dropped off the board still moves, even to Won or Lost.
- "Find a deal" looks in every quarter, and lists the first 12 matches.
- Undo, or Ctrl+Z, covers the last 100 edits to deals, odds, quotas and names, until a reload or another tab's edit. An import, a rename and a copy of quotas are one step each. It doesn't cover snapshots.
- Odds are entered by Enter, or by leaving their field. Until then, the keys for Undo and Redo take back and restore just the typing, and Back or a reload drops it with no question. After that the keys do what the buttons do, even in the field.
- The browser asks before a tab is closed on an unsaved edit, a changed form, the snapshot dialog or a restore. Back asks about a changed form too.

### Changes

- Changes compares the last review with now. While the board is still as it was then, it compares the last two reviews, if there are two. Any edit ends that, even a quota, a rename or reordering cards, and the pickers then bring the week back.
- The six main reasons are new, advanced, resized, postponed, won and lost. Six more are shown when they occur: moved back, pulled in, reopened, reassigned, odds changed and deleted.
- A deal that changed in several ways gets a line for each, worked out in this order: salesperson, date, amount, stage, odds. So one that leaves a quarter takes its old value with it, and its other changes show in the new quarter. A lost deal has one line, and so does a new one.
- New has just open deals. One that arrives closed is under Won for its whole amount, or under Lost for $0.00, and its line says that it's new and gives its amount. It's listed only for its own quarter and salesperson, or for all.
- A postponement within a quarter is listed at $0.00.
- A slip is a closing date that's later than at the review before, and the live board counts as the latest review. An open deal is flagged at its second slip, counting all the reviews up to the end of the comparison.
- Reviews are in order of the device's clock. One that's saved while that's wrong stays out of order, which affects the slips, and its date can't be corrected.

### Quotas

- A quota belongs to one salesperson and one quarter. Pick one to change it, or use "Set a quota" for someone who has no row. Its amount is read as a deal's is. Blank clears it, and $0 is a real one.
- "Copy from the quarter before" fills in just the missing quotas.
- The team's quota is the sum of its people's, or none if nobody has one, and everyone's deals count toward it.
- Quotas has one row for each person with a quota or a deal that counts in the quarter, whichever salesperson is chosen elsewhere. The team's row is on every page, there and on Forecast.
- Someone who has only a quota is a salesperson like any other, in the pickers, the form's suggestions and Forecast's table.
- The gap is the forecast less the quota. Attainment is won ÷ quota, rounded down to a whole percent, and a $0 quota has none. Coverage is the open deals' full amounts ÷ what's left to win, rounded down to a tenth, or "Made" once the won deals reach the quota.
- Board, Changes and Reviews give the quota or the gap for one quarter, and none for "All quarters". Quotas then shows today's quarter. An opened snapshot always lists all its quotas, as it does its deals.
- Forecast marks the team's quota in each quarter that has one, even if that has no deals. A chart with any such mark has its forecasts under the columns, away from the lines.
- "Against quota", under Changes, has a row for each salesperson in view whose forecast or quota differs, even from none to $0. A row's effect is the change in forecast less the change in quota, where a missing quota counts as $0. If either side has no quota in view there are no effects, and if neither has, there's no section.

### Names

- In any name that's typed or imported, every run of spaces, of any kind, becomes one ordinary space. A name with nothing visible is blank, and is refused.
- Two names match if they differ only in capitals, in invisible characters, or in straight and curly apostrophes. The letters i, I, ı and İ count as one. Other accents count, so "Cafe" and "Café" are two names, though "Find a deal" and the form's suggestions ignore them. Other look-alikes are different names too, such as a Cyrillic "А" or another kind of dash.
- Neither the form nor an import can give a deal a name that matches another deal's.
- Anyone under "Whose deals" keeps their spelling when it's typed or imported, even with no deal or quota left.
- Deals and people that were saved apart stay apart, even if their names match. Each can be edited, exported, imported again and renamed, and is reached by its exact spelling.
- Forecast, Quotas and the pickers order people without regard to capitals or accents, with "Rep 2" before "Rep 10".

### Renaming a salesperson

- The pencil beside a name, on Forecast or Quotas, renames that person on all their deals, won and lost too, and on their quotas in every quarter.
- Changing just the capitals is fine. A name that matches that of anyone else under "Whose deals" is refused.
- It's the same person. "Whose deals" offers them once and keeps them chosen, and their past figures follow them. That holds through Undo and Redo, even if a snapshot was saved in between, and in other tabs, even in a form that was opened on them.
- Take care: someone whom you pick or type in an open form isn't followed through another tab's rename. Saving the form makes a new salesperson with the old name.
- An opened snapshot has the names that it was saved with, and says who has been renamed since.
- The old name is free, and whoever gets it is a new salesperson. So importing an older export gives the deals to a newcomer and leaves the quotas behind, which Undo mends and no rename can.
- If Undo or Redo gives someone a name that another person has in a snapshot, that other person is shown as "Bo (2)", so that the two stay apart.

### Importing and exporting

- A file is CSV in UTF-8, with the columns Name, Salesperson, Stage, Amount and Closing date, and dates such as 2027-03-31. It has no quotas. An export's last column is Id, which an import doesn't need.
- A row with the Id of a deal on the board updates that deal, name included, and the deal keeps its history. Any other row is matched by name among the deals that no Id in the file picks. Failing that it's new, and the page gives it an id.
- So a new sale with an old deal's name replaces that deal, with no question. A CRM's own Ids aren't remembered, so a deal that's renamed there counts twice.
- A row that changes only the spaces in its deal's name or salesperson changes neither.
- An import deletes nothing, and takes nothing from a file that has a bad row. It's refused, with the line, if two rows pick one deal, or if a row with no Id could mean either of two that were saved apart. Swapping two names is fine.
- If a saved deal has a blank name or salesperson, or a date before 1900, its export can't be imported until that's corrected.
- Take care: importing an older export overwrites the edits made since. It brings a deleted deal back under a new id, without its history or its slips.

### Backups and starting over

- A backup has the deals, odds, quotas, renames and snapshots. Backups and snapshots that were saved without quotas or renames open with none.
- Starting over is restoring a backup, loading the sample or emptying the board. Each asks first, and replaces everything. Deals that you add to the sample count along with it, and "Start with my own deals" erases them too.
- A restore stores the backup before it erases any snapshot, so it needs room for both sets. If that isn't there, it says so and changes nothing. Closing the tab midway can leave some of both sets with no notice, and restoring again mends that.
- Work isn't held back during a restore, which takes a few seconds with 10,000 deals. An edit that's made then can be lost, and a snapshot that's saved then can keep the old board.
- Every snapshot in a backup is restored, under a new id if its own is in use.
- A backup's names aren't checked. One that's edited by hand can have a blank salesperson, or two deals with exactly one name, and an imported row with that name and no Id then updates the later deal.

### Saving, and other tabs

- If the browser's storage is full, a snapshot isn't saved, and its dialog says so. An edit or an import stays on the screen, and is saved with the next edit that fits. Until then, every screen has a notice that can't be dismissed. Download a backup before you reload, since that keeps those edits.
- If another tab saves meanwhile, this one can't save again until it's reloaded, and its notice says so. Its backup has its own edits and not the other tab's. Until it's reloaded it also doesn't notice that the saved deals have become unreadable, though it leaves them as they are.
- A tab that's left open across an update drops nothing that the newer page has saved. If its save would, then the save fails, and the tab has to be reloaded in the same way.
- Saving an open form brings back a deal that another tab has deleted, with no notice.

### Unreadable deals

- Saved deals are unreadable if their text is damaged, if two share an id, or if an amount or the odds are out of range. That's checked whenever they're read.
- Edits, imports and new snapshots are then refused until you start over, and the page says why. Its warning offers the unreadable text as a download, exactly as it's stored.
- A tab that had read the deals before they were damaged goes on showing and exporting them, and its backup has them.
- If the page opens on them, Board, Forecast and Quotas have no figures, and an export is refused. Changes and Reviews leave out "Now", and still show, compare and copy the snapshots, with people under the last snapshot's names.
- A backup leaves out any other deals or snapshots that can't be read, and starting over erases them. The page says so beforehand.

### Hosting

- `stet release` writes the site to site/dist, for any folder of a static host. Take care: two copies on one host share one board, even in different folders, so emptying one empties both.
- Don't serve it over plain http. Tabs take turns to start over, by a lock that browsers only have on https or localhost. Where there's no lock, or it's refused, they go ahead without, and two at once can erase each other's snapshots.
- Don't go back to a version that has no quotas or renames. Its first edit drops them, and a renamed person is then split in two.

## The code

`stet test` runs the tests, some of them in Chromium, and `stet prove` proves the claims.

- site/src/rules has plain types and functions, with their claims. Start at changes.stet, or at standing.stet for quotas. names.stet matches names, deal_names.stet has the exception for those that were saved apart, and naming.stet follows people through renames.
- site/src/state has what's saved, and what's being looked at. deals.stet stores the board, edits.stet changes it, and history.stet has Undo. The claims about who may store or erase are in site/src/app.stet.
- site/src/views has the screens, each beside its styles and its tests. A subject that crosses screens has a file of tests to itself, such as state/unreadable_deals.tests.
- site/src/testing has the page tests' helpers, and rules/examples.tests has their boards. site/src/app.tests runs the example above.

It uses Stet's look, sortable, data_table, undo, dialog, toasts, tooltips, shortcuts, combobox, uploads, avatar and icons. Two parts that might fit were left out. The screens are links and not widgets/tabs, so that Back works. The data commands are in a dialog and not widgets/menus, since they need explanations and room for errors. Snapshots are kept with Storage and not storage.records, since no claim can limit who writes through that. This copy of Stet has no part for charts, so those are plain markup and CSS.
