# Reviews

Each review describes the page as it was then. Since these two, their bugs have been fixed, apart from the salesperson who's picked in an open form. So have three of their gaps: curly apostrophes, the dismissed warning of a full storage, and unreadable deals that were reported as deleted.

## 2027-01-08, at d910de1

Two bugs were found. Neither breaks the three rules in SPEC.md, or the two that TICKET.md says must hold.

Each case starts from the five deals in TICKET.md, with Q1 quotas of $100,000 for Ana and $20,000 for Bo, and one snapshot of that. Q1 2027's forecast is $71,000.00, and the team is $49,000.00 short.

### Bugs

**1. A no-break space inside a name makes a second deal, or a second salesperson, that looks just like the first.** Text that's pasted from a web page or an email often has one. Here `~` stands for it (U+00A0).

- Input: import the row `Gum Ltd,Bo,Won,40000,2027-03-25`, and then the row `Gum~Ltd,Bo,Won,40000,2027-03-25`.
  - Right answer: one deal, and a forecast of $111,000.00. README.md says that a row with no Id is matched by name, and that no row may end up with another deal's name. The page does treat that character as a space when it's the whole name.
  - What it did: the forecast was $151,000.00, and Changes listed "Gum Ltd, New deal of $40,000" twice.
- Input: rename Bo to "Bo Lee", and import `Gum,Bo~Lee,Won,40000,2027-03-25`.
  - Right answer: one Bo Lee, who's $21,000.00 over. Spaces are tidied, and anyone under "Whose deals" keeps their spelling when it's typed or imported (TICKET.md, 3 and 6).
  - What it did: Quotas had two rows that read "Bo Lee", one at $19,000.00 short and one with "No quota" and the $40,000.00. Renaming the second to "Bo Lee" was refused. "Set a quota" makes a second Bo Lee too, and adds both quotas to the team's.
- Input: rename Ana to "Ana Lee", and then Bo to "Ana~Lee".
  - Right answer: refused, as another's name (TICKET.md, 3).
  - What it did: it was accepted. So was a name that's just a zero-width space (U+200B), which left a row with no name to see.

**2. A salesperson who has been picked in an open form isn't followed through another tab's rename.**

- Input: in one tab, press "Add deal", enter Gum, 40k and Won, and pick Bo from the Salesperson list. In a second tab, rename Bo to Abe. Then save the form.
- Right answer: Gum is Abe's, and he's $21,000.00 over. Bo was picked before the rename, and README.md says that it's the same person "in other tabs, even in a form that's open".
- What it did: Gum went to a new salesperson called Bo, with no warning, and Abe stayed $19,000.00 short.
- Picking Bo in "Edit Acme" does the same, and Changes then says "Ana → Bo". So does picking Bo in "Set a quota" and entering 25k: Abe kept $20,000, a new Bo got $25,000, and the team's quota was $145,000.00 where $125,000.00 is right.

### For the owner to decide

These look deliberate, or README.md names them, but each could hurt.

- **An older export undoes a rename by halves.** Export, rename Bo to Abe, and import that file. The page says only "Added 0 deals and updated 3". A new Bo has the deals, Abe keeps the quota, and Changes says that Abe lost $1,000.00 and Bo gained it. Undo mends it, but no rename can.
- **A CRM's own Ids aren't remembered.** Import a $40,000 won deal with the Id 0061, and then the same Id under a corrected name. It counts twice, for $151,000.00.
- **A new deal with an old deal's name replaces it.** Importing `Birch,Bo,Lead,5000,2027-06-25` overwrote Ana's won $30,000, with no question. Q1's Changes calls that reassigned and postponed.
- **Once the warning of a full storage is dismissed, later edits get none.** A deal that was added afterward looked saved, and was gone after a reload, with only the browser's own question first. If another tab has saved meanwhile, that goes on even when there's room again. README.md then says to export the deals, but only a backup has the unsaved quotas and renames.
- **If the page opens on unreadable deals, Changes reports them as deleted.** The screen has a warning, but "Copy as text" gives "fell by $71,000.00 to $0.00" without one.
- **Going back to the page from before renames splits a renamed person.** After one edit there, today's page had Bo in the snapshots and Abe on the board, and refused to rename Abe to Bo. A tab that was merely left open on that page did no harm, though README.md says that it would: its edit wasn't saved, and it said so.
- **A restore that's cut short leaves no sign.** Closing the tab midway left 13 snapshots from both sets, with no notice. Restoring again mended it. With no lock, two restores at once left both sets in one try of three, and none lost both.
- **A snapshot that's saved with a wrong clock stays out of order,** and its date can't be corrected.

### Also tried, with nothing found

All of it was on the built site, in Chromium.

- 345 views of Changes on random boards. The totals matched a separate model, and the lines, subtotals and effects added up to the cent. So did 301 deals of the largest amount.
- Random runs of renames, imports, snapshots, Undo and Redo, with names such as "bo" and "Bo (2)". None of the 28 renames moved anyone's past or present figures.
- Renaming with a full storage, with unreadable deals, on a table's second page, and to a long name on a phone. Killing the browser just after a restore and a rename lost neither.
- Odd amounts, dates and rows in a CSV. Backups that were cut short, had an id or a quota twice, or had a figure out of range. Two tabs restoring at once, dragging, the order of accented names, and Forecast's chart from 320 to 1360 pixels.
- 2,000 deals with 104 snapshots, and 10,000 with 12. A restore took up to 6 seconds, and nothing else took 4.

## 2027-01-08, again, at 53c3fb0

This looked where the review above didn't. The code is the same, so that review's two bugs still stand. Three more were found, all narrow. None breaks the three rules in SPEC.md, or the two that TICKET.md says must hold. Each case starts as those above do, with a forecast of $71,000.00.

### Bugs

**1. A Turkish name in capitals is taken as another salesperson, or another deal.** It takes a name with ı or İ in it.

- Input: rename Bo to "Ali Yılmaz", and import `Gum,ALİ YILMAZ,Won,40000,2027-03-25`.
  - Right answer: one Ali Yılmaz, who's $21,000.00 over. Anyone under "Whose deals" keeps their spelling when it's typed or imported (TICKET.md, 6), as "ana" goes to ANA.
  - What it did: Quotas had Ali Yılmaz at $19,000.00 short, and ALİ YILMAZ with "No quota" and the $40,000.00.
- Input: rename Bo to "Ali Yılmaz", and then Ana to "ALİ YILMAZ".
  - Right answer: refused, as another's name "whatever its capitals" (TICKET.md, 3).
  - What it did: it was accepted.
- Input: import `Işık Ltd,Bo,Won,40000,2027-03-25`, and then `IŞIK LTD,Bo,Won,40000,2027-03-25`.
  - Right answer: one deal, and $111,000.00, as with "Großmann" and then "GROSSMANN", which do match.
  - What it did: two deals, and $151,000.00.

**2. An amount such as 0,750m is read as a thousand times what it means.**

- Input: import `Gum;Bo;Won;0,750m;2027-03-25`, under a header with semicolons.
- Right answer: refused, as 1,25m and 1.250m are. README.md says that an amount that could be two numbers is refused, and a comma after a lone 0 can only be a decimal comma.
- What it did: the forecast became $750,071,000.00. The deal's form and the quota's read it as $750,000,000 too, and 0,500 is read as $500.

**3. Just after odds are entered, Ctrl+Z shows the old odds but leaves the new ones in force.**

- Input: type 60 over Proposal's 50, press Enter, and then press Ctrl+Z.
- Right answer: 50% and $71,000.00, since README.md says that Ctrl+Z undoes an edit. That's what happens if you click elsewhere first.
- What it did: the column read 50%, with "$48,000.00 weighted" for Acme's $80,000, and the forecast stayed at $79,000.00. Leaving the field put that right, but a reload from there brought back 60%.

### For the owner to decide

These look deliberate, or README.md names them, but each could hurt.

- **A deleted deal can't get its history back from an export.** Export, delete Birch, reload, and import the file. Birch gets a new id, so Changes lists it as Won for +$30,000.00 and as Deleted. Acme, with two slips, lost its flag that way. Correcting Birch's name in that file and importing it again counted it twice, for $101,000.00.
- **An export that's edited and imported later undoes whatever was done in between.** Export, drag Acme to Won, change only Dock's amount in the file, and import it. Acme went back to Proposal, and the forecast fell from $111,000.00 to $71,200.00. The page said only "Added 0 deals and updated 2".
- **A card that's dropped off the board still moves.** Letting go of Dock over the top bar won it, and letting go under the board lost it. Clicking Dock's handle and then Elm's name lost Dock too, and didn't open Elm. README.md doesn't mention that way of moving.
- **Work that's done during a restore isn't held back.** Closing "Your data" hides "Saving. Keep this page open." Odds that were set then were dropped without a word. A snapshot that was saved then, in that tab or another, had the erased board and stayed as the latest review, so Changes said "fell by $70,954.00". The time for this is short, about a second with 1,000 deals and 104 snapshots.
- **Two copies of the site on one host share one board.** README.md offers the site for any folder. Emptying the board in one folder emptied the other's, so two teams, or a trial copy, need a host each.
- **A curly apostrophe makes another name.** Importing "Macy's" and then "Macy’s" counted $40,000 twice, and O'Neil and O’Neil are two salespeople.
- **Reordering cards just after a review hides the week.** With a deal of +$4,000.00 added and a snapshot saved, moving a card down its own column turned Changes from "rose by $4,000.00" to "held at $75,000.00". The pickers bring it back.
- **Saving an open form brings back a deal that another tab has deleted,** with no notice, even if nothing in the form was edited.
- **Odds that are typed but not entered are dropped** by Back or by leaving the page, with no question.

### Also tried, with nothing found

All of it was on the built site, in Chromium, with real key, mouse and touch events.

- Ctrl+Z after a delete or a drag, and inside dialogs. Typing a date key by key, odd text as odds, saving twice at once, Back with a changed form, and dragging by keys and by finger.
- Five locales and time zones, midnight at a quarter's end, closing dates in 1900 and 9999, and the sample on a quarter's first and last days and on a leap day.
- An export and import of 400 names made of quotes, separators, formula signs and control characters, which changed nothing. Files with a repeated column, a stray quote, CR line endings, Latin-1 or UTF-16 were refused whole.
- Sorting, paging and picking a reason in Changes, its pickers, and deleting a snapshot that's being compared. Every screen at 360 pixels.
- A tab that was frozen, or left and reached again by Back, while another edited and saved a snapshot. Two first visits at once. Restoring one backup twice, and over the sample, gave it back byte for byte.
- 500 salespeople with 3,000 deals, 2,000 quotas and 26 snapshots, and an import of 20,000 rows. Nothing took 7 seconds.
