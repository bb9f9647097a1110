# Behin

Behin is a web page with which a worker cooperative's finance team accounts for a research grant.
They enter members' pay and hours, machines, expenses, and what other grants have already been
charged. The page works out what can be claimed, so that nothing is claimed twice, and gives the
reason for every cent that can't. It prints a cost statement, and a declaration for each member to
sign. *Behin* is Basque for "once".

There's no server. All that you enter, which the page calls the books, stays in your browser unless
you save a copy.

## Starting it

The page is written in Stet. Run the first of these commands in this folder, and open
http://127.0.0.1:8080. The others check the page and publish it.

    stet run --watch    # serves the page
    stet test           # runs the tests, some of them in Chromium
    stet prove          # proves the claims
    stet release        # writes the site to site/dist, which works from any folder of any host

## From empty books to a statement

The page opens on the books of a made-up cooperative, in which you can change anything. For empty
books, choose **Start your own**, or **Start a new statement** under **Files**.

1. Under **Terms**, set the grant period, the funding rate, the hourly ceiling and the limits. You
   can divide a long grant into reporting periods there, and choose one at the top of any screen.
2. Under **Other grants**, name each funded project that shares members or machines with this one.
3. Under **Members**, type or paste each month's pay, absences and hours, with those on other
   grants. If a month is only partly in the period, enter under the grid how many of its project
   hours fell within it. If the funder divides pay by the hours in a contract, give "Contract hours
   a year" in the member's form.
4. Under **Machines** and **Expenses**, enter each purchase, and what other grants have had of it.
   In a divided grant, a machine's screen has a field for its own share in the period that's shown.
5. Read the **Overview**, which shows where every cent went and lists what **Needs a look**.
   **Disallowed** gives the reason for each amount.
6. Under **Statement**, print the cost statement and the declarations, or download a CSV file. A
   second CSV file has semicolons and decimal commas, for a Spanish or Basque spreadsheet.
   **Mark as submitted** then keeps the period's pages and files as they are.

### An example

1. Choose **Start your own**. Under **Terms**, edit the terms so that the period runs from 1 January
   to 31 December 2026. Leave the rest, which includes a funding rate of 60%.
2. Under **Other grants**, add the grant "Itsas".
3. Under **Members**, add "Ane". On her screen, choose **Hours on another grant** and then Itsas,
   and fill in her row for March from left to right:

   | Month    | Pay € | Contributions € | Scheduled | Absent | This project | Itsas |
   |----------|-------|-----------------|-----------|--------|--------------|-------|
   | Mar 2026 | 3200  | 1000            | 150       | 10     | 100          | 60    |

4. Under **Expenses**, add "Resin" in Materials, with a price of 500 and the date 1 March 2026.

Ane cost €4,200.00 for 140 hours worked, or €30.00 an hour. Itsas has 60 of those hours, which
leaves room for only 80 of this project's 100. So the **Overview** shows these amounts:

| On the Overview         | Amount    | Where it comes from                         |
|-------------------------|-----------|---------------------------------------------|
| Costs entered           | €4,700.00 | Ane and the resin                           |
| Claimed                 | €2,900.00 | Her 80 hours, and the resin                 |
| Would be claimed twice  | €600.00   | The 20 hours that both grants want          |
| Charged to other grants | €1,200.00 | The other 40 hours on Itsas                 |
| Grant requested, at 60% | €1,740.00 | The funder's part of the €2,900.00 claimed  |

**Needs a look** points to the €600.00. **Statement** has the same totals, and Ane's declaration of
80 hours and €2,400.00.

## What's proved

The claims in site/src/rules/ hold for any books, unless the calculation stops with an error. They
cover the calculation alone, and not how the page reads what's typed, stores the books or prints the
figures. Those on members, purchases and statements are about today's books, since a submitted
period keeps its old figures and an adjustment makes up the difference.

- **Days are counted exactly,** by the calendar in Stet's library. The reporting periods cover the
  grant with no gap or overlap. New dates and divisions are accepted exactly when they leave no
  period empty, and move none that's submitted.
- **No hour is claimed twice.** No month is entered twice, and its hours claimed and on other grants
  never exceed those scheduled less absences. Every recorded hour that fits is claimed. A part month
  counts exactly as the rules below say, and so does an entry for it.
- **A member's claim is exact,** before limits. It's their hours claimed, at their hourly cost or a
  lower ceiling, and it's held to the pay only if their hours on all grants exceed their contract
  hours. Those hours and the hourly cost follow the rules below. The declaration's sums work out to
  the cent, and end at that claim.
- **Pay with no hours is never claimed.** A claim is at most the pay within the period of the months
  with hours scheduled. Before limits, the period's other months make no difference to it, and their
  pay is "No hours entered".
- **A purchase's claim is exact,** before limits. It's the project's share of the cost in the
  period, as far as other grants and earlier periods leave room. It's at most what the charges that
  fall wholly in the period leave of that cost. Rounding adds less than a cent to a period's part.
- **A machine's own share** counts exactly when it's for the period's days. If none does, every
  share that overlaps the period is found, and no other.
- **The statement adds up.** Each member and purchase has one line, in its own category. On each
  line, in each category and in total, the claim and the causes add up to what was entered, and none
  is negative. The total entered is all the pay and prices in the books. It isn't proved that a
  purchase's causes agree from one period to the next.
- **A limit cuts just enough.** A category within its limits loses nothing, and one that's over
  claims exactly what earlier periods left of the lower limit. No other cause changes. Each line
  keeps at least its proportion, rounded down, and at most a cent more for each line above it.
- **A submitted period keeps its figures and dates** through every change but reopening. Undo and
  Files replace the books as a whole.
- **Corrections add up.** Over all periods and adjustments, settled or not, each line's amount and
  hours are what today's books give it, no category exceeds its limit, and no purchase's claims and
  charges exceed its price. Of the open periods, only the first has adjustments, and each changes
  something. An open period's request follows the rule below.
- **The books stay sound,** and read back the same from JSON. No change can repeat an id, or leave
  hours or a charge on a grant that isn't there. Nor can it repeat a name, by the older test of
  names, to which "F 1" and "F1" differ.
- **Saving loses nothing else.** A record, a set of months or a list of charges is saved as given if
  it keeps the rules, and otherwise nothing changes. Other months and charges stay as they were. A
  removed record takes its own hours and charges with it, and no others.

## What's checked as it runs

Each entry is checked against its range, and a figure too large to hold stops with an error. Books
from a file or from the browser's storage are refused if they repeat an id, a name or a month,
charge a grant that isn't there, or charge other grants more than the hours or the price. So are
books with an empty period, or with a submitted statement whose dates aren't its period's or whose
lines don't add up. A file that's altered by hand and still adds up isn't noticed.

## What's only tested

**Generated books are compared with a plain model,** which has its own calendar and shares no code
with the calculation. That covers each line's claim and causes, the list of disallowed amounts, the
printed statement, both CSV files, and each declaration's words, months and estimates. It also
checks that **Needs a look** gives the hours that didn't fit. Runs of submitting, correcting and
reopening check each request, that a line has just one adjustment, and that reopening every period
gives the same claims.

**Other generated cases** test these rules:

- The right spellings count as one name, which the proofs take as given, and **Needs a look** lists
  just the pairs in older books. A new way of saving could miss spaces and invisible characters.
- Adding, changing or removing a charge is accepted whenever it should be.
- Pay with no hours changes no other line's claim through a limit.
- A machine's share is saved as it was entered, and is listed just when it has stopped counting.
- A paste goes in whole or not at all.
- Unsaved books always have their warning, as two tabs take random steps while the storage fills.

**Fixed books alone** test the rest, against answers that were worked out separately. They cover the
example above, the wording of each reason, the rest of **Needs a look**, the forms, the grid, the
drawings, the storage, Undo, two tabs at once, and books from earlier versions. They also cover the
order of submitting, the choice of period, how adjustments are shown, the grant to date, the notice
that today's books differ, and that a submitted period keeps the very pages and files that it had.

**Some things have no test.** The printed layout, and a tab that's left open across an update, were
only tried by hand. Neither CSV file has been opened in a spreadsheet, and no Basque speaker has
checked the Basque headings. Stet's pages are experimental, and this one has only run in Chromium.

## The rules that must always hold

- A member's hours across all projects never exceed the hours worked that month.
- Only the part of a cost that falls within the grant period is claimed.
- Claimed and disallowed amounts add up to the entered costs, to the cent.
- A member's declaration shows the sums that lead to their claim, to the cent.
- In an open period, a member whose declaration says that hours didn't fit is in **Needs a look.**
- While a period stays submitted, its statement, declarations and CSV files never change.
- Each line's claims over all periods, with every adjustment, settled or not, add up to what today's
  books would give had nothing been submitted. Counted that way, no category exceeds its limit, and
  no purchase's claims and other grants' charges exceed its price.
- The page never shows unsaved books without saying so.
- Books that an earlier version opened still open, with the same claims and submitted pages. Those
  from before contract hours have none, and those from before periods have one open period.

## The other rules

The brief leaves the funder's terms open. These are the choices that were made, and they belong to
no real funder. Each reporting period follows them over its own days, with its own hourly costs.

### Costs and categories

- **The entered costs** are the whole payroll and each whole price, in every period, so that the
  statement can be checked against the ledger. So "disallowed" includes ordinary things, such as a
  machine's other years. What's within the grant but not the period is "In another reporting
  period". There are no overheads.
- **A category's limit** may be a budget, a share of the personnel claimed, or both. Its lines share
  a cut in proportion, and the odd cents go to the later ones.
- **Limits are for the whole grant,** and a share is of the personnel claimed up to and including
  the period. A period has what earlier ones left, and what a limit cut isn't claimed later. For
  limits and prices, earlier periods count as today's books give them.
- **A name can't be entered twice** among the members, the purchases or the other grants. Case,
  accents, spaces and invisible characters make no difference, but punctuation does, so "F - 001" is
  "F-001" and "F001" isn't. Older books may have such a pair, and both are claimed. Until one is
  renamed or removed, neither's form can be saved with that name.

### Members

- **Other grants' hours come first,** and this project's excess is left out of the claim. A month in
  which other grants alone have too many hours is refused, since no cut here could put that right.
- **An hourly cost** is pay and contributions in the period, divided by the hours worked in it. So
  paid absences raise it. It's rounded down to the cent, and what that loses has a cause of its own.
- **A month with no hours scheduled** is left out of the hourly cost, and its pay and contributions
  in the period are disallowed as "No hours entered". A month that's scheduled but wholly absent
  counts in full, and so does one with very few hours.
- **A month that's partly in the period** counts by its calendar days, for pay and hours worked.
  Only the warning about hours "not worked" is of the whole month, since it points to a wrong entry.
  Its project hours count by its days too, unless there's an entry for them. The timesheet, **Needs
  a look** and the declaration call such hours an estimate, unless there are none.
- **An entry of the project's hours within the period** may be from 0 to the month's. It's claimed
  up to the hours worked in those days, and up to what other grants leave of the whole month. Their
  hours count by days, but give way to it as far as the rest of the month's hours worked have room.
- **An entry is for its very days,** and doesn't count while the period covers other days of the
  month, or all of them. If the month's project hours are lowered below it, the lower figure counts.
  It's kept until it's replaced or cleared, so it counts again if the dates or hours are put back.

### Members with contract hours

- **A member may have contract hours a year,** from 12 to 8,784 with up to two decimals, for the
  whole grant. In a period they have a twelfth for each month with hours scheduled, and a part month
  counts by its calendar days. The sum is rounded down to a hundredth.
- **Their hourly cost** divides by those hours in place of the hours worked, so absences don't raise
  it. The hours claimed, on other grants and claimed twice come from the timesheet, and the
  declaration's table gives the hours worked. "Not used on this project" is any of the period's
  contract hours that neither this project nor another grant has.
- **A claim is held to the pay that other grants leave,** which only matters when the period's hours
  on all grants are over its contract hours. The hours and the hourly cost don't change. The pay
  goes first to "Charged to other grants", then to "Would be claimed twice", then to the claim, and
  last to "Above the hourly ceiling". What it doesn't cover was never a cost, so it isn't listed as
  disallowed, and no other period claims it. The member's screen and declaration say when a claim is
  held.

### Machines and expenses

- **A useful life** ends the day before the same date in a later month, or before that month's last
  day if it has no such date. So six months from 31 August end on 27 February, or 28 in a leap year.
- **A price** is spread evenly by the day. So is another grant's charge, over the days that it
  shares with the purchase, or over its own if it shares none. A period's part of either is the part
  from the grant's start to that period's end, less the earlier periods' parts. The two are compared
  over each reporting period as a whole, and over the whole price.
- **Before limits, a purchase's claim** is cut to what other grants and earlier periods' claims
  leave of its price, and the cut "Would be claimed twice". Those earlier claims are after limits.
- **A machine's own share** for a period counts only while a period has those very dates. It's kept
  meanwhile, and counts again if they're put back.
- **A period with no share of its own** has the machine's usual one. If it overlaps shares that were
  entered for other dates, **Needs a look** and the machine's screen give those and the usual one.
  The screen then has the field even in an undivided grant, and entering a share ends the notice.

### Reporting periods

- **A grant can be divided** after any of its months but the last. Dates that would leave a period
  empty are refused.
- **Each tab shows one period,** which is the first that's open, or else the last, until another is
  chosen or one is submitted there. With several, printed pages and file names say which.
- **Periods are submitted in order,** which fixes their dates. The latest can be reopened, which
  drops the pages and files that were kept.
- **Everything else stays editable.** The other screens show today's books, and say when any line's
  claim differs from what was submitted. A submitted period's request and its table of the grant to
  date are shown as they were submitted, on the Overview too.
- **The first open period carries an adjustment** for each line: what today's books give it in the
  submitted periods, less what those claimed for it with their own adjustments. A line is a record
  in a category, so a move makes two adjustments, and renaming makes none. A member's has the change
  in hours, and is listed even if only the hours changed. A removed record's has the name that was
  last submitted, and a removed member has no new declaration.
- **A period requests** the funding rate of everything claimed up to and including it, with
  adjustments, rounded down, less what earlier periods requested. If that's negative, it's an amount
  to repay. A rate that's changed once every period is submitted adjusts no line, so it leaves
  nothing unsettled.
- **The grant to date** is a table on the Overview and the statement, if there are several periods.
  What's left of a limit counts the adjustments in its category.

### Needs a look

The list has only these lines, in this order.

1. **Adjustments** are listed whichever period is shown, and are unsettled if no period is open.
2. **Cuts** to what the project did use come largest first. Pay with no hours is among them, once
   for the member.
3. **Claims that are held to the pay** are listed with both amounts.
4. **A name that was entered twice** is listed for both records.
5. **Machines' shares** are listed if they've stopped counting.
6. **Slips in timesheets** include project hours that don't fit, even if no money was cut. "Would be
   claimed twice" accounts for hours that other grants have, and a slip that says "not worked" for
   those over a whole month's. For any month that those don't wholly account for, the list gives all
   its hours that didn't fit.
7. **Estimates** of a part month's project hours come last.

### Saving and pasting

- **While the books aren't saved,** every screen has a warning that offers to save a copy, and the
  browser asks before the page is closed or reloaded. The warning goes once a change is saved, with
  all the earlier ones.
- **Two tabs** can edit one month, and if both change the same cell, the later entry stands.
- **A paste** goes in whole or not at all, and only blanks may land on Month, Worked, Claimed or
  Check. So leave those columns out, and first open a column for each other grant, up to six.

## Its limits

You may meet these as you use the page:

- **The browser has room** for about 5 million characters. Each submission takes about 300 for a
  purchase and 1,000 for a member. So 40 members and 1,100 expenses fill it after some 13
  submissions, and 10 members and 200 expenses after some 70.
- **A tab that can't save** may never be able to, if another tab has saved meanwhile or the site has
  been updated. Save a copy, and reload.
- **Undo** reaches the last 200 changes, until the page is closed or reloaded, or another tab
  changes the books. That goes for books that were replaced from Files too, though its dialog
  promises more, so save a copy first.
- **Copies of the page on one host** share one set of books, even from different folders. So
  starting a new statement in one replaces the other's books too.
- **A double click on "Remove the division"** removes the next division too, with no notice.
- **A cell that's still being typed in** isn't in the books yet. Back or a reload drops it without a
  word, and so does following a link if the entry is one that's refused, such as "3.200".
- **Either decimal mark** will do in a timesheet. The forms refuse "7.840,50", and in some browsers
  "7840,50".
- **Two like invoices or people need two names,** and that includes "Ane Peña" and "Ane Pena".
- **A grant can't be extended** once its last period is submitted, except by reopening that period.

These affect the figures or their explanations:

- **The page can't know** about a charge that nobody enters, or one person under two unlike names.
- **Long absences are claimed in full,** if there's no ceiling and no contract hours. A member who
  works only January, all on the project, and is then absent on full pay claims the whole year's
  pay. **Needs a look** lists nothing.
- **A held claim depends on how the grant is divided.** What's held back in one period is never
  claimed, even if the next leaves pay unused, so the same books can claim more undivided.
- **A machine's shared use isn't checked day by day.** If another grant had all of January to June,
  a share of 50% for the year is claimed in full, whenever this project really used it.
- **A faster write-off** by another grant only cuts a claim for other years once the price runs out.
  Say that a grant had two years' cost in the first year of three. If this grant has the other two
  as its periods, the second year is claimed in full, and nothing is left for the third. But a grant
  for the third year alone claims it in full, since the price has room for it.
- **In a divided grant,** part of such a write-off can show as "Not used on this project", though
  another grant had it. The claims are right all the same.
- **A member who's removed and entered again** after a submission has two adjustments. The statement
  has both, but their declaration gives only the new record's.

## The code

The code is in site/src/, and rules/statement.stet is the place to start.

- rules/ has the calculation, with no vars or views. A member's claim goes from monthly.stet through
  personnel.stet to pricing.stet, and a purchase's is in spreading.stet. reporting.stet adds the
  adjustments and requests.
- store.stet keeps the books, tracing.stet explains each disallowed amount, checks.stet finds what
  needs a look, and refusals.stet says why a change was turned down.
- screens/ has the screens, and parts/ has what they're drawn with.
- Tests are in the .tests files beside the code. testing/ has the dates, books, page steps and page
  readers that they share, so look there before you write a helper.
- rules/model.tests is the plain model, and must never call the code that it checks.

A submission keeps figures and names, and not finished pages. So a later change to the wording of
the printed pages, or to a CSV file's columns, has to leave submitted periods as they were.

The page uses Stet's look, data table and grid, dialogs, menus, toasts, tooltips, shortcuts, file
button, icons and undo. The grid edits only fields with fixed names, so a timesheet shows six other
grants at a time, and names any more that have hours. A part month's hours have a field under the
grid, since a pasted block could run into a column for them. Tabs were left because each screen
needs an address, for links and Back. Stet has no part for charts, so the drawings are SVG and CSS.
