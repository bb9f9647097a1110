# Reviews

## 9 January 2027, of 7078f94

Three bugs were found. None of them makes a claim or a request wrong.

**Tried,** on the built page in Chromium:

- 45 random books with 130 periods, contract hours, limits and amounts up to €1,000,000,000, against
  a separate model. Each period was submitted and the books then corrected. Every line's claim and
  every request agreed, and the submitted pages were the same after a reload.
- Numbers in English, Spanish, Basque and French browsers, impossible dates, odd names in both CSV
  files, and pastes with blank, extra or unreadable cells.
- Copies that were cut short, altered or opened twice, unreadable storage, two tabs, a frozen tab
  and Back.
- Printing to A4, with 120 lines and with millions to repay. With 40 members, 1,000 expenses and 15
  submitted quarters, an edit took half a second.

### Bugs, worst first

**1. Once the browser's storage is full, later work is lost with no warning.**

- Input: a grant from January 2026 to June 2030, divided into 16 quarters and a last half year. It
  has 40 members with 48 months each, and 1,000 expenses. Submit the periods in order. At the 16th,
  the page says "Your changes couldn't be saved on this device". Dismiss that. Change a member's
  project hours from 100 to 90 in three months, submit the 17th period, and reload.
- Right: the work is kept, or else the page shows that it isn't for as long as that's so. It
  shouldn't say that a period is kept when it isn't. README.md says that the books stay in the
  browser, and that a submitted period's pages never change.
- Seen: the three edits appeared with no notice. The 17th period got the badge "Submitted" and
  "These pages and their CSV files are now kept as they are", and no notice had come a minute later.
  The reload asked nothing. Periods 16 and 17 were then open, and the hours were 100 again.
- The storage holds about 5.2 million characters, and each of these submissions added 320,000.

**2. Undo doesn't bring back replaced books after 200 changes.**

- Input: with books of your own open, choose Files, Load the sample and Replace. Type over 200
  timesheet cells, which is about four members' years. In the same tab, press Undo until it stops.
- Right: your own books come back. The dialog says "Undo brings them back until you leave this
  page", and README.md says that any change can be undone until the page is closed or reloaded, or
  another tab changes the books.
- Seen: Undo stopped after 200 steps, on the sample. The replaced books were gone.
- One edit in a second tab also loses them. README.md says so, but the dialog doesn't.

**3. In a divided grant, money that another grant had is traced to "no grant has been charged".**

- Input: a grant for 2026 and 2027, divided after December 2026, with no limits. Its only cost is a
  €36,000 machine, with a life of 36 months from 1 January 2025 and a share of 25%. Another grant
  was charged €24,000 for 2025.
- Right: the other grant has €24,000 and this one claims €6,000, so only €6,000 of the price is
  charged to no grant. The other €12,000 within the grant is "Charged to other grants", as the page
  says when the division is removed. SPEC.md asks for each disallowed amount's cause, and README.md
  says that a faster write-off is taken from a machine's last years.
- Seen: each period claims €3,000.00, which is right, and has €9,000.00 "Not used on this project",
  because "no grant has been charged for this part". That's €18,000 in all, and neither period has
  anything "Charged to other grants".

### For the owner to decide

These follow README.md or look deliberate, but could hurt. Each was tried.

- **Moving a period's dates silently drops a machine's own share.** The machine above, with no
  charge and a usual share of 100%, has 25% for 2027 and claims €3,000.00. Extend the grant to 15
  March 2028, and it claims €12,000.00. Only the machine's screen has a note, and Needs a look says
  "Nothing has been cut". Should it be listed there?
- **Long absences are claimed in full.** On €3,000 a month, with 150 project hours in January and
  absent for the rest of the year, a member claims all €36,000.00 if there's no ceiling. Needs a
  look lists nothing.
- **Holding a claim to the pay depends on how the grant is divided.** Ane has €3,000 a month, 1,720
  contract hours, and 150 project hours in every month but August, when she's absent. She claims
  €34,534.50 in one period, and €33,697.50 if it's divided after June. The €837.00 that's held back
  in the first half is never claimed, though the second leaves €2,302.30 unused. This bears on
  README.md's open question.
- **A machine's shared use isn't checked by the day.** Another grant had all of January to June, and
  a share of 50% for the year still claims its whole €6,000.00, with nothing in Needs a look.
- **A member who's removed and entered again** after a submission gets two adjustments, of
  −€12,000.00 and +€12,000.00. The statement has both, but the declaration that she signs has only
  "adjusted by +600 h and +€12,000.00".
- **"Ane Peña" and "Ane Pena" count as one name,** so the second needs a name that isn't her own.
- **The forms don't read numbers as the grid does.** They refuse "7.840,50" in all four languages,
  and with this Chromium set to Basque they refuse "7840,50" too. They do say why.
- **A cell that's still being typed in can be dropped without a word.** That happens on Back or a
  reload, and on following a link if the entry is one that's refused, such as "3.200".
