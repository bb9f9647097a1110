// Stretches of days, and the part of a cost that falls within one.
import json { Json }
import time
import ./units { portion }

// A slip in a date's year, such as 0026, is caught where it's typed.
pub type Day = time.Date where 1970 <= it.year <= 2199, "must be in the years 1970 to 2199"

// Both ends are included.
pub data Span { first: time.Date, last: time.Date } where first.day_number() <= last.day_number()
pub Span is Json

pub fn month(month: time.YearMonth) -> Span {
  claim every date: time.Date {
    result.has(date.day_number()) == (date.year == month.year and date.month == month.month)
  }

  claim result.days() == time.month_length(month.year, month.month)

  Span { first: month.first_day(), last: month.last_day() }
}

// A life of 12 months from 15 March runs to 14 March.
pub fn of_months(first: Day, months: Int) -> Span {
  require 1 <= months <= 1200
  claim every date: time.Date {
    result.has(date.day_number()) == is_in_life(date, first, months)
  }

  claim never panics

  next = first.plus_months(months) else panic("the year is far below 9999")
  Span { first, last: time.Date.from_day_number(next.day_number() - 1) }
}

// A life ends just before the same day of a later month, or before that month's last day if it has
// no such day.
pub spec fn is_in_life(date: time.Date, first: time.Date, months: Int) -> Bool {
  age = (date.year - first.year) * 12 + date.month - first.month
  has_begun = age > 0 or (age == 0 and date.day >= first.day)
  anniversary = min(first.day, time.month_length(date.year, date.month))
  has_begun and (age < months or (age == months and date.day < anniversary))
}

pub fn Span.days(self) -> Int {
  claim result >= 1
  claim every day: Int { @has(day) == (0 <= day - @first.day_number() < result) }

  Int(@last.day_number()) - @first.day_number() + 1
}

pub fn Span.has(self, day_number: Int) -> Bool {
  @first.day_number() <= day_number <= @last.day_number()
}

// Returns the days that both spans have, or none if they don't meet.
pub fn Span.shared_with(self, other: Span) -> Span? {
  claim every day: Int {
    (@has(day) and other.has(day)) == (result is some(shared) and shared.has(day))
  }

  first = if @first.day_number() < other.first.day_number() { other.first } else { @first }
  last = if @last.day_number() < other.last.day_number() { @last } else { other.last }
  if first.day_number() > last.day_number() { none } else { Span { first, last } }
}

// Returns the days that `other` has too, or none unless those are some of these days but not all.
pub fn Span.part_covered_by(self, other: Span) -> Span? {
  shared = try @shared_with(other)
  if shared.days() < @days() { shared } else { none }
}

pub fn Span.days_within(self, other: Span) -> Int {
  // The days that two spans have in common are one unbroken run, and this is its length.
  spec start = max(@first.day_number(), other.first.day_number())
  claim every day: Int {
    (@has(day) and other.has(day)) == (start <= day < start + result)
  }

  claim 0 <= result <= @days() and result <= other.days()
  claim if @last.day_number() < other.first.day_number() { result == 0 }
  claim if @first.day_number() > other.last.day_number() { result == 0 }

  first = max(@first.day_number(), other.first.day_number())
  last = min(@last.day_number(), other.last.day_number())
  max(Int(last) - first + 1, 0)
}

// Spreads a quantity evenly over these days, and returns the part that falls within `other`.
pub fn Span.part_within<D: Decimal>(self, other: Span, quantity: D) -> D {
  require quantity.units >= 0
  claim result.units == quantity.units * @days_within(other) / @days()

  portion(quantity, @days_within(other), @days())
}
