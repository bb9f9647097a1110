// What's entered for a member: their pay, absences and hours, month by month.
import json { Json }
import time
import ./names { Id, Name }
import ./spans { Span }
import ./units { Amount, ContractHours, Euros, Hours, MonthHours }

// Hours that another grant has already been charged for.
pub data Booking { grant: Id, hours: MonthHours }

// How many of this project's hours fell on these days of a month. The days are kept with the hours,
// since the grant's dates can change.
pub data HoursWithin { days: Span, hours: MonthHours }

pub data Timesheet {
  month: time.YearMonth,
  pay: Amount = 0,
  contributions: Amount = 0,
  scheduled: MonthHours = 0,
  absent: MonthHours = 0,
  project: MonthHours = 0,
  bookings: List<Booking> = [],
  within: HoursWithin? = none,
}

pub fn Timesheet.cost(self) -> Euros {
  claim result.units == @pay.units + @contributions.units

  @pay + @contributions
}

pub fn Timesheet.worked(self) -> Hours {
  claim result.units + @absent.units == @scheduled.units

  @scheduled - @absent
}

pub fn Timesheet.elsewhere(self) -> Hours {
  claim result.units == @bookings.sum(booking => booking.hours.units)

  @bookings.sum(booking => booking.hours)
}

pub fn Timesheet.hours_on(self, grant: Id) -> Hours {
  @bookings.filter(booking => booking.grant == grant).sum(booking => booking.hours)
}

// Too many hours on this project can be disallowed. Too many on other grants can't be put right
// from here, so such a month is never stored.
pub fn Timesheet.is_possible(self) -> Bool {
  claim result
    == (@bookings.sum(booking => booking.hours.units) + @absent.units <= @scheduled.units)

  0 <= @elsewhere() <= @worked()
}

pub fn Timesheet.is_blank(self) -> Bool {
  claim result
    == (@cost() == 0
      and @scheduled + @absent + @project == 0
      and @bookings.is_empty()
      and @within is none)

  self == Timesheet { month: @month }
}

pub data OverProjectHours { sheet: Timesheet }

// With no `hours`, this clears the entry. The limit isn't a rule of the type, since the month's
// hours on this project may be lowered afterwards.
pub fn Timesheet.enter_within(edit self, days: Span, hours: MonthHours?) {
  claim succeeds == ((hours else 0) <= old @project)
  claim if fails { identical(self, old self) }
  claim identical(self, Timesheet { ..old self, within: @within })
  claim if succeeds {
    @within?.hours == hours and (hours is none or @within?.days == days)
  }

  if (hours else 0) > @project { fail OverProjectHours { sheet: self } }
  @within = hours.map(count => HoursWithin { days, hours: count })
}

pub data ImpossibleMonth { sheet: Timesheet }

// `contract_hours` are for a year.
pub data Person { name: Name, role: Text = "", contract_hours: ContractHours? = none }

pub type Member { pub readonly id: Id, pub person: Person, pub readonly sheets: List<Timesheet> }
  claim every sheet in @sheets {
    0
      <= sheet.bookings.sum(booking => booking.hours.units)
      <= sheet.scheduled.units - sheet.absent.units
  }
  // No month is entered twice.
  // allow(slow-guard): A member has twelve timesheets a year.
  claim every later in 0..@sheets.size {
    every earlier in 0..later { @sheets[earlier].month != @sheets[later].month }
  }

pub Member is Json

pub fn Member.new(id: Id, take person: Person) -> Member { Member { id, person, sheets: [] } }

pub fn Member.total_cost(self) -> Euros {
  claim result.units == @sheets.sum(sheet => sheet.pay.units + sheet.contributions.units)

  @sheets.sum(sheet => sheet.cost())
}

pub fn Member.hours_on(self, grant: Id) -> Hours { @sheets.sum(sheet => sheet.hours_on(grant)) }

pub fn Member.sheet_for(self, month: time.YearMonth) -> Timesheet {
  claim result.month == month and (@sheets.has(result) or result.is_blank())
  claim every sheet in @sheets { sheet.month != month or result == sheet }

  @sheets.first_where(sheet => sheet.month == month) else Timesheet { month }
}

// Puts the timesheet in place of its month's. A blank one isn't kept.
pub fn Member.enter(edit self, take sheet: Timesheet) {
  claim succeeds == (old sheet).is_possible()
  claim if fails { identical(self, old self) }
  claim @id == old @id and @person == old @person
  claim if succeeds { (old sheet).is_blank() or @sheets.has(old sheet) }
  claim every other in old @sheets { other.month == (old sheet).month or @sheets.has(other) }
  claim if succeeds {
    every kept in @sheets {
      if kept.month == (old sheet).month { kept == old sheet } else { (old @sheets).has(kept) }
    }
  }

  if not sheet.is_possible() { fail ImpossibleMonth { sheet } }
  if @sheets.find_where(other => other.month == sheet.month) is some(at) { _ = @sheets.remove(at) }
  if not sheet.is_blank() { @sheets.push(sheet) }
}

// The member has the last timesheet that was given for each month, unless that's blank, and has
// their other months as they were.
pub spec fn Member.is_entered_from(self, before: Member, given: [Timesheet]) -> Bool {
  @id == before.id
    and @person == before.person
    and (every i, sheet in given {
      sheet.is_blank()
        or @sheets.has(sheet)
        or any later in i + 1..given.size { given[later].month == sheet.month }
    })
    and (every sheet in before.sheets {
      @sheets.has(sheet) or any other in given { other.month == sheet.month }
    })
    and every sheet in @sheets {
      given.has(sheet)
        or (before.sheets.has(sheet) and every other in given { other.month != sheet.month })
    }
}

// Only that grant's hours go. Losing another's would let them be claimed twice.
pub fn Member.forget_grant(edit self, grant: Id) {
  claim @id == old @id and @person == old @person
  claim @has_forgotten(old self, grant)

  @sheets = @sheets.map(sheet => sheet.without(grant)).filter(sheet => not sheet.is_blank())
}

pub spec fn Member.has_forgotten(self, before: Member, grant: Id) -> Bool {
  (every sheet in @sheets {
    any was in before.sheets { sheet == was.without(grant) }
  })
    and every was in before.sheets {
      was.without(grant).is_blank() or @sheets.has(was.without(grant))
    }
}

fn Timesheet.without(self, grant: Id) -> Timesheet {
  claim result == Timesheet { ..self, bookings: result.bookings }
  claim result.bookings == @bookings.filter(booking => booking.grant != grant)
  claim result.bookings.sum(booking => booking.hours.units)
    <= @bookings.sum(booking => booking.hours.units)

  Timesheet { ..self, bookings: @bookings.filter(booking => booking.grant != grant) }
}
