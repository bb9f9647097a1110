// A plain model of the statement, written from the rules in README.md. It reads only the fields
// that were entered, and has a calendar of its own, so that no slip in the code can change it too.
// Money is in cents here, and hours are in hundredths.
import time
import ./books { Books }
import ./members { Member, Timesheet }
import ./purchases { Purchase }
import ./terms { Terms }

// A day is a year, a month and a day of that month. Tuples compare in that order.
type Day = (Int, Int, Int)

fn day_of(date: time.Date) -> Day { (date.year, date.month, date.day) }

fn length_of(year: Int, month: Int) -> Int {
  is_leap = year % 400 == 0 or (year % 4 == 0 and year % 100 != 0)
  [31, if is_leap { 29 } else { 28 }, 31, 30, 31, 30, 31, 31, 30, 31, 30, 31][month - 1]
}

fn days_from(first: Day, is_covered: fn(Day) -> Bool) -> List<Day> {
  var days = List<Day>(), day = first
  while is_covered(day) {
    days.push(day)
    (year, month, number) = day
    day = if number < length_of(year, month) {
      (year, month, number + 1)
    } else if month < 12 {
      (year, month + 1, 1)
    } else {
      (year + 1, 1, 1)
    }
  }

  days
}

fn days_between(first: time.Date, last: time.Date) -> List<Day> {
  days_from(day_of(first), day => day <= day_of(last))
}

fn days_of_life(first: time.Date, months: Int) -> List<Day> {
  var year: Int = first.year, month = first.month + months
  while month > 12 { (year, month) = (year + 1, month - 12) }
  anniversary = (year, month, min(first.day, length_of(year, month)))
  days_from(day_of(first), day => day < anniversary)
}

// A period, the whole grant, or the grant up to a period's end.
pub data Dates { first: Day, last: Day }

fn Dates.has(self, day: Day) -> Bool { @first <= day and day <= @last }

fn grant_of(terms: Terms) -> Dates {
  Dates { first: day_of(terms.first_day), last: day_of(terms.last_day) }
}

pub fn periods(books: Books) -> List<Dates> {
  var all = List<Dates>()
  for day in days_between(books.terms.first_day, books.terms.last_day) {
    place = books.divisions.count(month => (Int(month.year), Int(month.month)) < (day.0, day.1))
    if place == all.size { all.push(Dates { first: day, last: day }) }
    all[place].last = day
  }

  all
}

fn count_inside(days: [Day], dates: Dates) -> Int { days.count(day => dates.has(day)) }

fn inside(quantity: Int, days: [Day], dates: Dates) -> Int {
  quantity * count_inside(days, dates) / days.size
}

// The part in the last of these periods is the part up to its end, less the earlier ones' parts.
fn last_part(quantity: Int, days: [Day], so_far: [Dates]) -> Int {
  var parts = List<Int>()
  for period in so_far {
    parts.push(
      inside(quantity, days, Dates { first: so_far[0].first, last: period.last }) - parts.sum()
    )
  }

  parts[parts.size - 1]
}

// The part of a timesheet that's within the period.
pub data Month {
  days: Int,
  days_inside: Int,
  pay: Int,  // This is 0 in a month with no hours scheduled, whose pay is `no_hours` instead.
  no_hours: Int,
  worked: Int,
  elsewhere: Int,
  recorded: Int,
  is_estimate: Bool,
  claimed: Int,
}

pub fn month(sheet: Timesheet, period: Dates) -> Month {
  days = days_from((sheet.month.year, sheet.month.month, 1), day => day.1 == sheet.month.month)
  all_worked = sheet.scheduled.units - sheet.absent.units
  all_elsewhere = sheet.bookings.sum(booking => booking.hours.units)
  worked = inside(all_worked, days, period)
  var elsewhere = inside(all_elsewhere, days, period)
  var recorded = inside(sheet.project.units, days, period)
  var claimed = min(recorded, worked - elsewhere)

  covered = days.filter(day => period.has(day))
  is_part = 0 < covered.size < days.size
  var is_estimate = is_part and sheet.project.units > 0
  if is_part
      and sheet.within is some(entry)
      and days_between(entry.days.first, entry.days.last) == covered {
    is_estimate = false
    recorded = min(entry.hours.units, sheet.project.units)
    claimed = min(recorded, min(worked, all_worked - all_elsewhere))

    // Other grants' hours move out of these days to make way, and no further.
    elsewhere = min(elsewhere, worked - claimed)
  }

  pay = inside(sheet.pay.units + sheet.contributions.units, days, period)
  Month {
    days: days.size,
    days_inside: count_inside(days, period),
    pay: if sheet.scheduled.units > 0 { pay } else { 0 },
    no_hours: if sheet.scheduled.units > 0 { 0 } else { pay },
    worked,
    elsewhere,
    recorded,
    is_estimate,
    claimed,
  }
}

// The causes have the names that `Cause` gives them.
pub data Line {
  id: Int,
  name: Text,
  category: Text,
  entered: Int,
  hours: Int = 0,
  claimed: Int = 0,
  claimed_twice: Int = 0,
  over_ceiling: Int = 0,
  over_limit: Int = 0,
  no_hours: Int = 0,
  other_grants: Int = 0,
  other_work: Int = 0,
  other_period: Int = 0,
  outside_period: Int = 0,
  rounding: Int = 0,
}

pub fn Line.causes(self) -> List<(Text, Int)> {
  [
    ("claimed_twice", @claimed_twice),
    ("over_ceiling", @over_ceiling),
    ("over_limit", @over_limit),
    ("no_hours", @no_hours),
    ("other_grants", @other_grants),
    ("other_work", @other_work),
    ("other_period", @other_period),
    ("outside_period", @outside_period),
    ("rounding", @rounding),
  ]
}

// Each month adds a fraction, and only their sum is rounded.
pub fn contract_hours(member: Member, period: Dates) -> Int? {
  yearly = (try member.person.contract_hours).units
  below = 12 * 28 * 29 * 30 * 31
  var above = 0
  for sheet in member.sheets {
    it = month(sheet, period)
    if sheet.scheduled.units > 0 { above += yearly * it.days_inside * (below / 12 / it.days) }
  }

  above / below
}

fn member_line(member: Member, terms: Terms, period: Dates) -> Line {
  months = member.sheets.map(sheet => month(sheet, period))
  entered = member.sheets.sum(sheet => sheet.pay.units + sheet.contributions.units)
  (pay, worked) = (months.sum(it => it.pay), months.sum(it => it.worked))
  var line = Line { id: member.id, name: member.person.name, category: "personnel", entered }
  line.no_hours = months.sum(it => it.no_hours)
  in_grant =
    member.sheets.map(sheet => month(sheet, grant_of(terms))).sum(it => it.pay + it.no_hours)
  line.other_period = in_grant - pay - line.no_hours
  line.outside_period = entered - in_grant
  contract = contract_hours(member, period)
  divisor = contract else worked
  if divisor == 0 { return Line { ..line, other_work: pay } }

  // An hour that was worked is wanted by this project, by other grants, by both or by neither.
  ours = months.sum(it => it.claimed)
  both = months.sum(it => max(min(it.recorded, it.worked) + it.elsewhere - it.worked, 0))
  theirs = months.sum(it => it.elsewhere) - both
  neither = if contract is some(hours) {
    max(hours - ours - both - theirs, 0)
  } else {
    months.sum(it => max(it.worked - it.recorded - it.elsewhere, 0))
  }

  hourly = pay * 100 / divisor
  line.hours = ours
  line.claimed = ours * min(hourly, terms.hourly_ceiling?.units else hourly) / 100
  line.over_ceiling = ours * hourly / 100 - line.claimed
  line.claimed_twice = both * hourly / 100
  line.other_grants = theirs * hourly / 100
  line.other_work = neither * hourly / 100

  // With contract hours the pay may run out, and what comes later then has less.
  if contract is not none {
    line.other_grants = min(line.other_grants, pay)
    line.claimed_twice = min(line.claimed_twice, pay - line.other_grants)
    left = max(pay - (both + theirs) * hourly / 100, 0)
    line.claimed = min(line.claimed, left)
    line.over_ceiling = min(line.over_ceiling, left - line.claimed)
  }

  line.rounding = pay
    - [
      line.claimed,
      line.over_ceiling,
      line.claimed_twice,
      line.other_grants,
      line.other_work,
    ].sum()
  line
}

fn purchase_line(purchase: Purchase, terms: Terms, so_far: [Dates], earlier: [Line]) -> Line {
  own_share = purchase.shares.first_where(
    own => Dates { first: day_of(own.days.first), last: day_of(own.days.last) }
      == so_far[so_far.size - 1]
  )
  (name, category, price, share, days) = match purchase.item {
    :machine(it) => (
      Text(it.name),
      Text("equipment"),
      it.price.units,
      own_share?.share.units else it.share.units,
      days_of_life(it.in_service, it.life),
    )
    :expense(it) => (
      Text(it.name),
      Text(it.kind.name),
      it.price.units,
      it.share.units,
      days_between(it.first_day, it.last_day else it.first_day),
    )
  }

  cost = last_part(price, days, so_far)
  in_grant = inside(price, days, grant_of(terms))
  var free = cost, unpaid = price
  for charge in purchase.charges {
    dated = days_between(charge.first_day, charge.last_day)
    used = dated.filter(day => days[0] <= day and day <= days[days.size - 1])
    free -= last_part(charge.amount.units, if used.is_empty() { dated } else { used }, so_far)
    unpaid -= charge.amount.units
  }

  room = max(min(free, unpaid), 0)
  wanted = cost * share / 10_000
  left = unpaid - earlier.filter(line => line.id == purchase.id).sum(line => line.claimed)
  claimed = min(min(wanted, room), left)
  Line {
    id: purchase.id,
    name,
    category,
    entered: price,
    claimed,
    claimed_twice: wanted - claimed,
    other_grants: cost - max(wanted, room),
    other_work: max(room - wanted, 0),
    other_period: in_grant - cost,
    outside_period: price - in_grant,
  }
}

// Each line in turn keeps its proportion of the room that's left.
fn cut_to(most: Int, take lines: List<Line>) -> List<Line> {
  wanted = lines.map(line => line.claimed)
  if wanted.sum() <= most { return lines }
  var room = most
  for i, edit line in lines {
    if wanted[i] == 0 { continue }
    line.claimed = Int(i128(room) * wanted[i] / wanted[i..].sum())
    line.over_limit = wanted[i] - line.claimed
    room -= line.claimed
  }

  lines
}

pub fn claimed_in(lines: [Line], category: Str) -> Int {
  lines.filter(line => line.category == category).sum(line => line.claimed)
}

// Returns every line of each period's statement, in its order.
pub fn statements(books: Books) -> List<List<Line>> {
  all_periods = periods(books)
  var all = List<List<Line>>()
  for count in 1..=all_periods.size {
    all.push(lines(books, all_periods[..count], all.flat_map(it => it)))
  }

  all
}

fn lines(books: Books, so_far: [Dates], earlier: [Line]) -> List<Line> {
  terms = books.terms
  var all = cut_to(
    (terms.personnel_budget?.units else Int.max_value()) - claimed_in(earlier, "personnel"),
    books.members.map(member => member_line(member, terms, so_far[so_far.size - 1])),
  )
  personnel = claimed_in(earlier + all, "personnel")
  bought = books.purchases.map(purchase => purchase_line(purchase, terms, so_far, earlier))
  for (category, limit) in [
    ("equipment", terms.equipment),
    ("materials", terms.materials),
    ("travel", terms.travel),
    ("subcontracting", terms.subcontracting),
  ] {
    var most = limit.budget?.units else Int.max_value()
    if limit.share_of_personnel is some(share) {
      most = min(most, personnel * share.units / 10_000)
    }

    most -= claimed_in(earlier, category)
    all.append(cut_to(most, bought.filter(line => line.category == category)))
  }

  all
}

// A line's hours and cents, by its id and category.
pub type Sums = Map<(Int, Text), (Int, Int)>

pub data Report { lines: List<Line>, adjustments: Sums, requested: Int }

fn count(edit sums: Sums, line: (Int, Text), hours: Int, cents: Int) {
  (hours_before, cents_before) = sums.get(line) else (0, 0)
  sums[line] = (hours_before + hours, cents_before + cents)
}

// Returns every period's report. `sent` has those that were submitted, as they were then.
pub fn reports(books: Books, sent: [Report]) -> List<Report> {
  today = statements(books)
  var adjustments: Sums = Map()
  for i, report in sent {
    for it in today[i] {
      count(edit adjustments, (it.id, it.category), it.hours, it.claimed)
    }

    for it in report.lines {
      count(edit adjustments, (it.id, it.category), -it.hours, -it.claimed)
    }

    for line, (hours, cents) in report.adjustments { count(edit adjustments, line, -hours, -cents) }
  }

  adjustments.retain((_, change) => change != (0, 0))
  var all = sent.list()
  for own in today[sent.size..] {
    earlier = all.sum(it => it.requested)
    all.push(Report { lines: own, adjustments: replace(edit adjustments, Map()), requested: 0 })
    claimed = all.sum(
      it => it.lines.sum(line => line.claimed) + it.adjustments.values().sum(change => change.1)
    )
    all[all.size - 1].requested = claimed * books.terms.funding_rate.units / 10_000 - earlier
  }

  all
}
