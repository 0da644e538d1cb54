# Quartermaster

A board of sales deals that forecasts the quarter, and accounts for every change in that forecast since an earlier review. It's a web page with no server, written in Stet. Stet's pages are experimental, and this one has only been tried in Chromium.

    stet run --watch    # serves it at http://127.0.0.1:8080 (needs Node 22.15 or later)
    stet test           # runs the tests, some of them in Chromium
    stet prove          # proves the claims
    stet release        # writes the site to site/dist, for any folder of a static host

## Using it

A first visit shows a sample team with six weeks of reviews. "Start with my own deals" clears it.

- **Board.** Drag deals through the stages, or press Space on a card's handle and use the arrows. Click a deal to edit it. Each stage's odds are at the top of its column. Ctrl+Z undoes an edit.
- **Forecast** has the weighted totals by quarter and salesperson.
- **Save snapshot** at each review. **Reviews** lists the snapshots and charts them.
- **Changes** compares two snapshots, or one with the live board. It has a waterfall, a line for each change, and the deals that keep slipping. "Copy as text" gives all of that for an email.
- The folder button imports and exports deals as CSV, and makes and restores backups. Everything is kept only in the browser, so download a backup now and then.

## The rules that it keeps

**The listed changes add up to the difference between two forecasts, to the cent.** This is proved for any two pipelines, for one quarter or all, and for one salesperson or all. The subtotals by reason are proved to add up too, and so is that a win or a new deal never lowers the forecast, and a loss or a deletion never raises it. That each change goes to the right deal, and how a deal's difference is shared among its reasons, are only tested.

**A deal counts in only one quarter, and a lost deal counts in none.** It's proved that a deal counts in the quarter of its closing date and no other, that a lost one adds nothing anywhere, that no two deals in a pipeline share an id, and that the quarters add up to the whole. A weighted value is proved to be the amount times the odds, to the nearest cent.

**Editing a deal or a stage's odds never alters a saved snapshot.** A snapshot is proved to hold an exact copy of the deals and the odds that it's given, and its fields are read-only. The compiler checks that the function that stores one is only reached by saving a snapshot, restoring a backup or loading the sample. It's proved, under Stet's experimental model of a page, that the function that deletes one only runs after a yes. That a snapshot comes back unchanged from the browser's storage is only tested.

Everything else is only tested: what the screens and charts show, which deals are flagged as slipping, dragging, Undo, using two tabs, and reading amounts, CSV and backups.

## What the brief left open

- Quarters are calendar quarters, and money is in US dollars, under a trillion for a deal. The stages are fixed. Odds are whole percentages, and a won deal counts in full. Each deal is rounded by itself, with half a cent going up.
- The brief's six reasons can't explain every difference. So there are six more, shown when they occur: moved back, pulled in, reopened, reassigned, odds changed and deleted.
- A deal that changed in several ways gets a line for each, worked out in this order: salesperson, date, amount, stage, odds. So one that leaves a quarter takes its old value with it, and its other changes show in the new quarter. A lost deal has one line, and so does a new one, even if it's already won.
- A postponement within a quarter is listed at $0.00.
- A slip is a closing date that's later than at the review before, and the live board counts as the latest review. An open deal is flagged at its second slip, counting all the reviews up to the end of the comparison.
- Winning a deal doesn't change its date. If that's in another quarter, the page offers to close it today.
- The form refuses a name that another deal has, since an import matches deals by name. An import deletes nothing, and takes nothing from a file that has a bad row. Its dates are written as 2027-03-31.
- Undo covers the last 100 edits to deals and odds, until a reload or another tab's edit. It doesn't cover snapshots.

## The code

- site/src/rules has plain types and functions, with their claims. Start at changes.stet.
- site/src/state has what's saved, and what's being looked at.
- site/src/views has the screens, each beside its styles and page tests.

It uses Stet's look, sortable, data_table, undo, dialog, toasts, tooltips, shortcuts, combobox, uploads, avatar and icons. Two parts that might fit were left out. The screens are links and not widgets/tabs, so that Back works. The data commands are in a dialog and not widgets/menus, since they need explanations and room for errors. This copy of Stet has no part for charts, so those are plain markup and CSS.
