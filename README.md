# Behin

*Behin* is Basque for "once". It's a grant cost statement for a worker cooperative, which checks
members' hours and shared machines against other funded projects, so that nothing is claimed twice.
It runs in the browser with no server, and the books stay in that browser unless you save a copy.

It's written in Stet, whose pages are experimental. It has only been tried in Chromium. The Basque
headings haven't been checked by a Basque speaker.

## Using it

It opens on the books of a made-up cooperative. Change anything, or choose **Start your own**.

1. Under **Terms**, set the grant period, the funding rate, the hourly ceiling and the limits.
   Divide a long grant into reporting periods there, and choose one at the top of any screen.
2. Under **Members**, type or paste each month's pay, absences and hours, with the hours that other
   grants have been charged for. If a month is only partly in the period, enter under the grid how
   many of its project hours fell within it. If the funder divides pay by the hours in a contract,
   give "Contract hours a year" in the member's form.
3. Under **Machines** and **Expenses**, enter each price, and what other grants have had of it.
   In a divided grant, a machine's screen has a field for its own share in the period that's shown.
4. **Overview** shows where every cent went, and **Disallowed** gives the reason for each amount.
5. **Statement** prints the cost statement and a declaration for each member, or gives a CSV file.
   A second CSV file has semicolons and decimal commas, for a Spanish or Basque spreadsheet.
6. **Mark as submitted,** on that screen, keeps the period's pages and files as they are.

While the books on screen aren't saved, every screen has a warning that offers to save a copy, and
the browser asks before the page is closed or reloaded. The warning goes once a change is saved,
with all the earlier ones. If another tab has saved meanwhile, or the site has been updated, this
tab may never be able to: save a copy, and reload.

It has these limits:

- **The browser has room** for about 5 million characters. Each submission takes about 300 for a
  purchase and 1,000 for a member. So 40 members and 1,100 expenses fill it after some 13
  submissions, and 10 members and 200 expenses after some 70.
- **Undo** reaches the last 200 changes, until the page is closed or reloaded, or another tab
  changes the books. That goes for books that were replaced from Files too, so save a copy first.
- **A paste** goes in whole or not at all, and only blanks may land on Month, Worked, Claimed or
  Check. So leave those columns out, and first open a column for each other grant, up to six.
- **Either decimal mark** will do in a timesheet. The forms refuse "7.840,50", and in some browsers
  "7840,50".
- **A cell that's still being typed in** isn't in the books yet, and Back or a reload drops it.
- **Two tabs** can edit one month, and if both change the same cell, the later entry stands.
- **Copies of the page on one host** share one set of books, even from different folders.

    stet run --watch    # serves it at http://127.0.0.1:8080
    stet test           # runs the tests, some of them in Chromium
    stet prove          # proves the claims
    stet release        # writes the site to site/dist, which works from any folder of any host

## The rules that it keeps

- A member's hours across all projects never exceed the hours worked that month. Other grants come
  first, and this project's excess is left out of the claim. A month in which other grants alone
  would have too many hours is refused, since no cut to this claim could put that right.
- Only the part of a cost that falls within the grant period is claimed.
- Claimed and disallowed amounts add up to the entered costs, to the cent.
- The page never shows unsaved books without saying so.
- Books that an earlier version opened still open, with the same claims and submitted pages.
- In an open period, a member whose declaration says that hours didn't fit is in **Needs a look.**

The brief leaves the funder's terms open. These are the choices that were made, and they belong to
no real funder.

- **The entered costs** are the whole payroll and each whole price, so that the statement can be
  checked against the ledger. So "disallowed" includes ordinary things, such as a machine's other
  years. **Needs a look** lists only adjustments, the cuts to what the project did use, pay with no
  hours, claims that are held to the pay, names that were entered twice, machines' shares that have
  stopped counting, slips in timesheets, and estimates.
- **A member whose project hours don't all fit** is in **Needs a look,** even if no money was cut.
  "Would be claimed twice" accounts for hours that other grants have, and a slip that says "not
  worked" for those over a whole month's. For any month that those don't wholly account for, the
  list gives all its hours that didn't fit, among the slips.
- **An hourly cost** is pay and contributions in the period, divided by the hours worked in it. So
  paid absences raise it, unless the member has contract hours. It's rounded down to the cent, and
  what that loses has a cause of its own.
- **A month with no hours scheduled** is left out of the hourly cost. Its pay and contributions in
  the period are disallowed as "No hours entered", which **Needs a look** lists once for the member.
  A month that's scheduled but wholly absent counts in full, and so does one with very few hours.
- **A month that's partly in the period** counts by its calendar days, for pay and hours worked.
  Only the warning about hours "not worked" is of the whole month, since it points to a wrong entry.
- **The project's hours within the period** can be entered for such a month. They're claimed up to
  the hours worked in those days, and up to what other grants leave of the whole month. Other
  grants' hours count by days, but give way to them as far as the rest of the month's hours worked
  have room. If the month's project hours are lowered below the entry, the lower figure counts.
- **With no entry that counts,** a part month's project hours count by its days. The timesheet,
  **Needs a look** and the declaration then call them an estimate, unless there are none.
- **An entry is for its very days.** It doesn't count while the grant covers other days of the
  month, or all of them. It's kept until it's replaced or cleared, so it counts in full again if the
  dates or the project hours are put back.
- **A useful life** ends the day before the same date in a later month, or before that month's last
  day if it has no such date. So six months from 31 August end on 27 February, or 28 in a leap year.
  Against ending on February's last day, that moves about a day's cost.
- **A price** is spread evenly by the day. So is another grant's charge, over the days that it
  shares with the purchase, or over its own if it shares none. The two are compared over each
  reporting period as a whole, and over the whole price.
- **A faster write-off** by another grant only cuts a claim for other years once the price runs out.
  Say that a grant had two years' cost in the first year of three. If this grant has the other two
  as its periods, the second year is claimed in full, and nothing is left for the third. But a grant
  for the third year alone claims it in full, since the price has room for it.
- **In a divided grant,** part of such a write-off can show as "Not used on this project", though
  another grant had it. The claims are right all the same.
- **A machine's shared use** is checked over the whole period, and not day by day. If another grant
  had all of January to June, a share of 50% for the year is claimed in full. The page can't tell
  whether this project's use really came after June.
- **A category** may have a budget, a share of the personnel claimed, or both. Its lines share a cut
  in proportion, and the odd cents go to the later ones. There are no overheads.
- **A name can't be entered twice** among the members, the purchases or the other grants. Case,
  accents, spaces and invisible characters make no difference, but punctuation does, so "F - 001" is
  "F-001" and "F001" isn't. Two like invoices need two names.
- **Older books may have such a pair,** and open with both claimed. Until one is renamed or removed,
  **Needs a look** names both, and neither's form can be saved with that name.

### Contract hours

- **A member may have contract hours a year,** from 12 to 8,784 with up to two decimals. They're for
  the whole grant. Books that were saved before there were any open with the field blank.
- **Their contract hours in a period** are a twelfth for each month that has hours scheduled, and a
  part month counts by its calendar days. The sum is rounded down to a hundredth.
- **Their hourly cost** is those months' pay and contributions in the period, divided by those
  hours. The hours claimed, on other grants and claimed twice still come from the timesheet.
- **"Not used on this project"** is the period's contract hours that neither this project nor
  another grant has, if there are any. The declaration's table still gives the hours worked.
- **A claim is held to the pay that other grants leave,** period by period, so what's held back in
  one isn't claimed in another. That only matters when the period's hours on all grants are over its
  contract hours. The hours stay as the timesheet has them, at the same hourly cost. The pay
  goes first to "Charged to other grants", then to "Would be claimed twice", then to the claim, and
  last to "Above the hourly ceiling". What it doesn't cover was never a cost, so it isn't listed as
  disallowed. The member's screen, their declaration and **Needs a look** say when a claim is held.

These must always hold:

- A member with no contract hours has the figures and the declaration that the rules above this
  section give.
- A member's declaration shows the sums that lead to their claim, to the cent.

### Reporting periods

- **A grant can be divided** after any of its months but the last. Dates that would leave a period
  empty are refused. Books that were saved before there were periods open as one open period.
- **Each tab shows one period,** which is the first that's open, or else the last, until another is
  chosen or one is submitted there. With several, printed pages and file names say which.
- **Each period** follows the rules above over its own days, so it has its own hourly costs. The
  entered costs are still the whole payroll and prices. What's within the grant but not the period
  is "In another reporting period", which doesn't need a look.
- **A price's part in a period** is its part from the grant's start to that period's end, less the
  earlier periods' parts. So is a charge's.
- **A machine's own share** for a period counts only while a period has those very dates. It's kept
  meanwhile, and counts again if they're put back.
- **A period with no share of its own** has the machine's usual one. If it overlaps shares that were
  entered for other dates, **Needs a look** and the machine's screen give those and the usual one.
  The screen then has the field even in an undivided grant, and entering a share ends the notice.
- **Before limits, a purchase's claim** is cut to what other grants and earlier periods' claims
  leave of its price, and the cut "Would be claimed twice". Those earlier claims are after limits.
- **Limits are for the whole grant,** and a share is of the personnel claimed up to and including
  the period. A period has what earlier ones left, and what a limit cut isn't claimed later. For
  limits and prices, earlier periods count as today's books give them.
- **Periods are submitted in order.** That keeps the period's statement, declarations and CSV files
  as they are, and fixes its dates. The latest can be reopened, which drops what was kept. So once
  the last is submitted, the grant can only be extended by reopening it.
- **Everything else stays editable.** The other screens show today's books, and say when any line's
  claim differs from what was submitted. A submitted period's request and its table of the grant to
  date are shown as they were submitted, on the Overview too.
- **The first open period carries an adjustment** for each line: what today's books give it in the
  submitted periods, less what those claimed for it with their own adjustments. A line is a record
  in a category, so a move makes two adjustments, and renaming makes none. A member's has the change
  in hours, and is listed even if only the hours changed. A removed record's has the name that was
  last submitted, and a removed member has no new declaration. If they're entered again, they have
  two adjustments, and their declaration gives only the new record's.
- **Needs a look** lists the adjustments whichever period is shown, and calls them unsettled if no
  period is open. Then come cuts, claims that are held to the pay, names, shares, slips, and last
  estimates.
- **A period requests** the funding rate of everything claimed up to and including it, with
  adjustments, rounded down, less what earlier periods requested. If that's negative, it's an
  amount to repay.
- **A funding rate that's changed once every period is submitted** adjusts no line, so it lists
  nothing as unsettled.
- **The grant to date** is a table on the Overview and the statement, if there are several periods.
  What's left of a limit counts the adjustments in its category.

These must always hold:

- While a period stays submitted, its statement, declarations and CSV files never change.
- Each line's claims over all periods, with every adjustment, settled or not, add up to what today's
  books would give had nothing been submitted.
- Counted that way, no category exceeds its limit, and no purchase's claims and other grants'
  charges exceed its price.

## What's proved

These hold for any books, unless the calculation stops with an error. The claims are in
site/src/rules/. They cover the calculation alone: how the page reads what's typed, stores the books
and prints the figures is only tested.

The rules for members, purchases and statements are about the books as they are today. A submitted
period keeps its old figures after a correction, and an adjustment makes up the difference.

**Days.** A month, a useful life, an expense, a charge and the grant period each cover exactly the
dates that they should, and the days that one shares with the period are counted exactly. That rests
on the calendar in Stet's library. The reporting periods run from the grant's first day to its last,
with no gap or overlap, and none is empty.

**Members.**

- In each month, the hours claimed plus the hours on all other grants are at most the hours
  scheduled less absences, and no month is entered twice. Every recorded hour that fits is claimed.
- In a month that's partly in the period, the project hours entered for that part count exactly
  when they're for those very days. No more than those hours are then claimed, and other grants give
  way as the rule above says. With no such entry, the month counts by its days.
- Such an entry is accepted exactly when it's from 0 to the month's project hours, and it changes
  nothing else in the month.
- A member's contract hours in a period are exactly a twelfth for each month with hours scheduled,
  by its days, with only the sum rounded. Their hourly cost is those months' pay divided by them,
  or by the hours worked if the member has none, and rounded down.
- Before limits, a member's claim is exactly their hours claimed, at their hourly cost or at the
  ceiling if that's lower. There's one exception: if their hours on all grants are over their
  contract hours, the claim is held to the pay that other grants' hours leave.
- A claim is never more than the member's pay within the period, in the months with hours scheduled.
- The sums on a declaration work out to the cent, and end at the member's claim before limits. That
  its other details match the timesheet, such as the table of months, is only tested.
- Before limits, months with no hours scheduled make no difference to a member's claim, whatever was
  paid in them. All of that pay within the period is "No hours entered".

**Purchases.**

- Before limits, a purchase's claim is exactly the project's share of its cost in the period, as far
  as other grants and earlier periods leave room.
- If another grant's charge falls wholly in the period, the claim is at most what it leaves of the
  period's cost. So a charge lowers the claim only if the project's share no longer fits.
- A machine's own share counts exactly when it's for the period's days. If none does, every share
  that overlaps the period is found, and no other. That a share is saved as it was entered, and that
  the page then lists those that were found, is only tested.
- Rounding puts a period's part of a price or a charge less than a cent over its days' exact share.

**Each period's statement.**

- Each member and purchase has one line, in its own category, with the amount for each cause worked
  out for that period. It isn't proved that a purchase's causes agree from one period to the next,
  and what another grant had can show as "Not used on this project" (see REVIEWS.md).
- On each line, in each category and in total, the claim and the amounts for each cause add up to
  what was entered, and none is negative. The total entered is all the pay and prices in the books.
- A category within its limits keeps every line's whole claim. One that's over claims exactly the
  part of the lower limit that earlier periods left, and that changes no other cause. Each line then
  keeps at least its proportion, rounded down, and at most a cent more for each line above it.

**Submitting and correcting.**

- No change to the books but reopening alters the figures that were kept of a submitted period, or
  its dates. Its report is the one that was kept. Undo and Files replace the books as a whole.
- Over all periods, and with every adjustment, settled or not, each line's amount and hours add up
  to what today's books give it. Counted that way, no category exceeds its limit, and no purchase's
  claims and other grants' charges exceed its price.
- Of the open periods, only the first has adjustments, and each of those changes something.
- An open period's request and the earlier ones add up to the funding rate of all that's claimed to
  date, with adjustments, rounded down.
- New dates, a new division or a division's removal are accepted exactly when they leave no period
  empty and move none that's submitted.

**The books.**

- No change can give two records one id, give two members, purchases or grants one name, or leave
  hours or a charge on a grant that isn't there. That covers any change that's added later.
- Books that are written as JSON read back the same. That doesn't mean that the browser has kept
  them, and the warning when it hasn't is only tested.
- A record, a set of months or a list of charges is saved as given if it keeps the rules. Otherwise
  it's refused, and nothing changes. Saving a record again keeps its months or charges, and a new
  one has none.
- Saving some of a member's months leaves their other months as they were, and changing one charge
  leaves the others. Removing a member, a purchase or another grant removes its own hours and
  charges, and no others.

## What's checked as it runs

- Books from a file or from the browser's storage are refused if they repeat an id, a name or a
  month, charge a grant that isn't there, or charge other grants more than the hours or the price.
  So are books with an empty period, or with a submitted statement whose dates aren't its period's
  or whose lines don't add up. A file that's altered by hand and still adds up isn't noticed.
- Each entry is checked against its range, and a figure too large to hold stops with an error.

## What's only tested

- Which spellings count as one name, and that **Needs a look** lists just the pairs in older books.
  The proofs take the spellings as given. Spaces and invisible characters are caught by the saves
  that are there now, and a new way of saving could miss them.
- That adding, changing or removing one charge is accepted whenever it should be. Generated runs
  of changes, which add and remove charges, are compared with plain lists.
- The list of disallowed amounts, the printed statement, the declarations and both CSV files. Each
  is compared on generated books with a plain model, which has its own calendar and shares no code
  with the calculation. So is each line's claim, its amount for each cause, and which months a
  declaration calls an estimate.
- That pay with no hours changes no other line's claim through a limit, on generated books.
- That each line has just one adjustment, and that today's books give the same claims once every
  period is reopened. Generated runs of submitting, correcting and reopening check that, and compare
  each adjustment and request with the model.
- That submitting keeps the very pages and files that were shown, and that they don't change
  afterwards. They're drawn from the kept figures alone, and page tests on fixed books compare their
  text before and after changes to the terms and the records.
- On fixed books: the order of submitting, the choice of period, how adjustments are named and
  shown, the grant to date, and the notice that today's books differ.
- That a member with no contract hours has the very words on their declaration that they had before
  there were any. The model's wording for them is unchanged, and one declaration that an earlier
  version submitted is read back.
- That the page never shows unsaved books without saying so. Two tabs take random steps while the
  storage fills and empties. A tab that's left open across an update was only tried by hand.
- That a member whose declaration says that hours didn't fit is in **Needs a look,** with the right
  hours and months, and that a machine is listed just when its share has stopped counting. Both are
  compared with plain models, on generated books.
- That a paste goes in whole or not at all, on random blocks at every column.
- On fixed books alone: the wording of each reason, the rest of **Needs a look**, the forms, the
  grid, the drawings, the browser's storage, Undo and two tabs at once. Page tests read figures
  back, and compare them with answers that were worked out separately.
- The printed layout was only looked at, and neither CSV file has been opened in a spreadsheet.

The page can't know about a charge that nobody enters, or about one person under two different names.

## The code

site/src/rules/ has the calculation, with no vars or views, and statement.stet is the place to start.
reporting.stet adds the adjustments and requests. store.stet keeps the books, tracing.stet explains
each disallowed amount, checks.stet finds what needs a look, screens/ has the screens, and parts/
has what they're drawn with. The plain model is rules/model.tests, and must never call the code that
it checks.

A submission keeps figures and names, and not finished pages. So a later change to the wording of
the printed pages, or to a CSV file's columns, has to leave submitted periods as they were.

The page uses Stet's look, data table and grid, dialogs, menus, toasts, tooltips, shortcuts, file
button, icons and undo. The grid edits only fields with fixed names, so a timesheet shows six other
grants at a time, and names any more that have hours. A part month's hours have a field under the
grid, since a pasted block could run into a column for them. Tabs were left because each screen
needs an address, for links and Back. Stet has no part for charts, so the drawings are SVG and CSS.
