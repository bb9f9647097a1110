# Reviews

## 9 January 2027, of 7078f94

Three bugs were found. None of them makes a claim or a request wrong.

**Tried,** on the built page in Chromium:

- 45 random books with 130 periods, contract hours, limits and amounts up to €1,000,000,000, against
  a separate model. Each period was submitted and the books then corrected. Every line's claim and
  every request agreed, and the submitted pages were the same after a reload.
- Numbers in English, Spanish, Basque and French browsers, impossible dates, odd names in both CSV
  files, and pastes with blank, extra or unreadable cells.
- Copies that were cut short, altered or opened twice, unreadable storage, two tabs, a frozen tab
  and Back.
- Printing to A4, with 120 lines and with millions to repay. With 40 members, 1,000 expenses and 15
  submitted quarters, an edit took half a second.

### Bugs, worst first

**1. Once the browser's storage is full, later work is lost with no warning.**

- Input: a grant from January 2026 to June 2030, divided into 16 quarters and a last half year. It
  has 40 members with 48 months each, and 1,000 expenses. Submit the periods in order. At the 16th,
  the page says "Your changes couldn't be saved on this device". Dismiss that. Change a member's
  project hours from 100 to 90 in three months, submit the 17th period, and reload.
- Right: the work is kept, or else the page shows that it isn't for as long as that's so. It
  shouldn't say that a period is kept when it isn't. README.md says that the books stay in the
  browser, and that a submitted period's pages never change.
- Seen: the three edits appeared with no notice. The 17th period got the badge "Submitted" and
  "These pages and their CSV files are now kept as they are", and no notice had come a minute later.
  The reload asked nothing. Periods 16 and 17 were then open, and the hours were 100 again.
- The storage holds about 5.2 million characters, and each of these submissions added 320,000.

**2. Undo doesn't bring back replaced books after 200 changes.**

- Input: with books of your own open, choose Files, Load the sample and Replace. Type over 200
  timesheet cells, which is about four members' years. In the same tab, press Undo until it stops.
- Right: your own books come back. The dialog says "Undo brings them back until you leave this
  page", and README.md says that any change can be undone until the page is closed or reloaded, or
  another tab changes the books.
- Seen: Undo stopped after 200 steps, on the sample. The replaced books were gone.
- One edit in a second tab also loses them. README.md says so, but the dialog doesn't.

**3. In a divided grant, money that another grant had is traced to "no grant has been charged".**

- Input: a grant for 2026 and 2027, divided after December 2026, with no limits. Its only cost is a
  €36,000 machine, with a life of 36 months from 1 January 2025 and a share of 25%. Another grant
  was charged €24,000 for 2025.
- Right: the other grant has €24,000 and this one claims €6,000, so only €6,000 of the price is
  charged to no grant. The other €12,000 within the grant is "Charged to other grants", as the page
  says when the division is removed. SPEC.md asks for each disallowed amount's cause, and README.md
  says that a faster write-off is taken from a machine's last years.
- Seen: each period claims €3,000.00, which is right, and has €9,000.00 "Not used on this project",
  because "no grant has been charged for this part". That's €18,000 in all, and neither period has
  anything "Charged to other grants".

### For the owner to decide

These follow README.md or look deliberate, but could hurt. Each was tried.

- **Moving a period's dates silently drops a machine's own share.** The machine above, with no
  charge and a usual share of 100%, has 25% for 2027 and claims €3,000.00. Extend the grant to 15
  March 2028, and it claims €12,000.00. Only the machine's screen has a note, and Needs a look says
  "Nothing has been cut". Should it be listed there?
- **Long absences are claimed in full.** On €3,000 a month, with 150 project hours in January and
  absent for the rest of the year, a member claims all €36,000.00 if there's no ceiling. Needs a
  look lists nothing.
- **Holding a claim to the pay depends on how the grant is divided.** Ane has €3,000 a month, 1,720
  contract hours, and 150 project hours in every month but August, when she's absent. She claims
  €34,534.50 in one period, and €33,697.50 if it's divided after June. The €837.00 that's held back
  in the first half is never claimed, though the second leaves €2,302.30 unused. This bears on
  README.md's open question.
- **A machine's shared use isn't checked by the day.** Another grant had all of January to June, and
  a share of 50% for the year still claims its whole €6,000.00, with nothing in Needs a look.
- **A member who's removed and entered again** after a submission gets two adjustments, of
  −€12,000.00 and +€12,000.00. The statement has both, but the declaration that she signs has only
  "adjusted by +600 h and +€12,000.00".
- **"Ane Peña" and "Ane Pena" count as one name,** so the second needs a name that isn't her own.
- **The forms don't read numbers as the grid does.** They refuse "7.840,50" in all four languages,
  and with this Chromium set to Basque they refuse "7840,50" too. They do say why.
- **A cell that's still being typed in can be dropped without a word.** That happens on Back or a
  reload, and on following a link if the entry is one that's refused, such as "3.200".

## 9 January 2027, a second review, of 0ea5c73

The code is as the review above found it, and this one looked elsewhere. Three more bugs were found.
The first lets a cost be claimed twice.

**Tried,** on the built page in Chromium, with nothing wrong but what's listed below:

- **Needs a look** against the timesheet and the declaration, and names that are nearly alike.
- The grid's copy, fill and Ctrl+Z, pastes that are too long or too wide, and typing down 60 months.
  Refused entries in a machine's own share and in contract hours, and a date that's half typed.
- Double clicks, abandoned forms, and one form open in two tabs, with the same or different fields
  changed. Searching and sorting Disallowed, and addresses that name nothing.
- Killing the browser a second after an edit, which was kept. A period that was submitted in
  d38d94a, whose pages and CSV files are the same today. Negative adjustments in both CSV files.
- A statement of 2,500 lines, a grant of a hundred years, and printing a name of over 100
  characters. With 48 periods, 40 members and 1,000 expenses, an edit took half a second.

Below, the grant is for 2026 with no ceiling or limits. In every month a member is paid €3,000, and
has 150 hours scheduled and 100 project hours, unless the case says otherwise.

### Bugs, worst first

**1. A name that differs only by a space can be entered twice, and both are claimed.**

- Input: add the expense "FRA 2026/114", of €5,000 for materials on 1 March. Add it again as
  "FRA2026/114". Or enter the member "J. M. Agirre", and then "J.M. Agirre" with the same months.
- Right: the second is refused. README.md says that a name can't be entered twice, "whatever its
  case, accents, spacing or invisible characters".
- Seen: both are saved. The invoice claims €10,000.00. The member claims €48,000.00 on pay of
  €36,000, for 200 hours a month out of 150 worked. Needs a look lists nothing.
- "F-001" and "F - 001" are both accepted too.

**2. Needs a look says that nothing has been cut when project hours have been.**

- Input A: Ane has 1,720 contract hours, and 150 hours on another grant in every month. Her only
  project hours are 60 in March.
- Input B: the grant starts on 16 April. Under her grid, enter that all 100 of April's project hours
  fell within the period.
- Right: Needs a look names her. README.md says that it lists "the cuts to what the project did use"
  and slips in timesheets, and hours that are booked twice are what the page is for.
- Seen: both times it says "Nothing has been cut, and the timesheets are in order". Her declaration
  says that a further 60 h in A, and 25 h in B, "didn't fit in the hours worked, and aren't
  claimed". The claims are right, at €0.00 and €17,500.00.
- In A, her grid says "60 h booked twice", and with contract hours blank, Needs a look lists
  €1,200.00 as "Would be claimed twice". In B, the 25 hours would have claimed €500.00.

**3. A double click on one division's button removes two divisions.**

- Input: divide the grant after March, June and September. Under Terms, double-click "Remove the
  division after Mar 2026".
- Right: only March's goes, which leaves three periods. A double click on a charge's Save, or on
  Mark as submitted, acts once.
- Seen: June's goes too, with no notice, so the first period runs to 30 September. It was the same
  with 80, 200 and 300 ms between the clicks.

### For the owner to decide

Each was tried.

- **A faster write-off isn't always taken from a machine's last years,** though README.md says so.
  A €36,000 machine has 36 months from 1 January 2025, and another grant had €24,000 for 2025. In a
  grant for 2026 and 2027, divided by year, 2027 claims nothing. A grant for 2027 alone claims
  €12,000.00, with nothing in Needs a look. That's within the price. Which did you mean?
- **Removing a division drops a machine's own shares with no note anywhere.** That machine, with no
  charge and a usual share of 100%, has 25% for each of 2026 and 2027, and claims €6,000.00 in all.
  Join the two periods, and it claims €24,000.00. The note on its screen, which the review above
  saw, isn't shown once the grant is undivided.
- **A paste can leave out another grant's hours.** A member's grid has no column for a grant until
  one is chosen. Paste a year that has 80 hours a month on another grant, and the rest goes in, with
  only "12 cells can't be edited". She claims €24,000.00, where the whole paste gives €16,800.00.
- **A pasted column of months is ignored.** Rows that begin "Mar 2026" and "Apr 2026", pasted at the
  grid's first cell, overwrite January and February. It says only "2 cells can't be edited".
- **Two copies of the page on one host share one set of books.** With a folder for each grant,
  "Start a new statement" in one replaces the other's books too. It asks first, but doesn't say so.
- **A grant can't be extended once its last period is submitted,** except by reopening that period,
  which drops the pages that were kept. Both a later last day and a division after it are refused.
- **The first bug of the review above doesn't need full storage.** Leave a tab of d38d94a open while
  the site is updated, and enter contract hours in a new tab. The old tab says once that its changes
  couldn't be saved. Its next edit looks saved, and a reload loses both.
