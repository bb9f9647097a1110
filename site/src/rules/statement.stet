// Draws up each period's cost statement from the books.
import json { Json }
import ./books { Books }
import ./limits
import ./names { Id }
import ./outcome { Cause, Outcome }
import ./periods { Period }
import ./personnel
import ./purchases { Purchase }
import ./spreading
import ./tally { Entry, Measure }
import ./terms { Category, Limit }
import ./units { Euros, Hours }

// One member or purchase.
pub data Line {
  key id: Id,
  name: Text,
  outcome: Outcome,
  hours: Hours = 0,    // The hours that are claimed, for a member.
  earlier: Euros = 0,  // What earlier periods claim, for a purchase.
}

pub type Section {
  pub readonly category: Category,
  pub readonly earlier: Euros,  // What earlier periods claim.
  pub readonly most: Euros?,    // What they leave of the limit.
  pub readonly lines: List<Line>,
  pub readonly total: Outcome,
}
  claim @total.entered == @lines.sum(line => line.outcome.entered)
  claim @total.claimed == @lines.sum(line => line.outcome.claimed)
  claim every cause in Cause.all {
    @total.amount_for(cause) == @lines.sum(line => line.outcome.amount_for(cause))
  }
  claim @total.claimed <= (@most else @total.claimed)

pub Section is Json

pub type Statement {
  pub readonly period: Period,
  pub readonly sections: List<Section>,
  pub readonly total: Outcome,
}
  claim @sections.map(section => section.category) == Category.all
  claim @total.entered == @sections.sum(section => section.total.entered)
  claim @total.claimed == @sections.sum(section => section.total.claimed)
  claim every cause in Cause.all {
    @total.amount_for(cause) == @sections.sum(section => section.total.amount_for(cause))
  }

pub Statement is Json

// Returns a statement for each period, from today's books.
pub fn draw_up(books: Books) -> List<Statement> {
  claim result.size == books.periods().size
  claim every i, statement in result { statement.period == books.periods()[i] }
  claim stays_within(books, result.flat_map(statement => statement.entries()))

  var statements = List<Statement>(), earlier = List<Entry>()
  for period in books.periods() {
    if statements.last() is some(previous) { tally.add(edit earlier, previous.entries()) }
    statements.push(draw_up_period(books, period, earlier))
  }

  statements
}

// No category exceeds its limit, and no purchase's claims and other grants' charges exceed its
// price.
pub spec fn stays_within(books: Books, claimed: [Entry]) -> Bool {
  (every category: Category {
    is_within(
      tally.total(claimed, :category(category)),
      books.terms.limit_for(category),
      tally.total(claimed, :category(:personnel)),
    )
  })
    and every purchase in books.purchases {
      tally.total(claimed, :record(purchase.id)) + purchase.charged().units
        <= purchase.item.price().units
    }
}

// `earlier` is what the periods before this one claim.
fn draw_up_period(books: Books, period: Period, earlier: [Entry]) -> Statement {
  spec personnel_to_date =
    tally.total(earlier, :category(:personnel)) + result.sections[0].total.claimed.units

  // Every cent in the books is on the statement, where it's either claimed or disallowed.
  claim result.total.claimed + result.total.disallowed()
    == books.members.sum(member => member.total_cost())
      + books.purchases.sum(purchase => purchase.item.price())
  claim result.period == period
  claim every section in result.sections {
    section.earlier.units == tally.total(earlier, :category(section.category))
      and is_within(
        section.earlier.units + section.total.claimed.units,
        books.terms.limit_for(section.category),
        personnel_to_date,
      )
  }

  // No line claims more than its own working allows.
  claim result.sections[0].lines.size == books.members.size
  claim every i, line in result.sections[0].lines {
    line.outcome.claimed
      <= personnel.work_out(books.members[i], period, books.terms.hourly_ceiling).outcome.claimed
  }

  claim every section in result.sections[1..] {
    every line in section.lines { stays_within_its_purchase(line, books, period, earlier) }
  }

  // Each member and purchase has its line, which loses no more than its category's limit calls for.
  claim result.sections[0].is_held_from(member_lines(books, period))
  claim every section in result.sections[1..] {
    section.is_held_from(purchase_lines(books, section.category, period, earlier))
  }

  claim every section in result.sections {
    section.has_rest_of(
      limits.most_allowed(books.terms.limit_for(section.category), result.sections[0].to_date())
    )
  }

  staff = limited(:personnel, member_lines(books, period), books.terms.personnel_budget, earlier)
  personnel_claimed = staff.to_date()
  sections: List<Section> = [
    staff,
    purchases_in(:equipment, books, period, earlier, personnel_claimed),
    purchases_in(:materials, books, period, earlier, personnel_claimed),
    purchases_in(:travel, books, period, earlier, personnel_claimed),
    purchases_in(:subcontracting, books, period, earlier, personnel_claimed),
  ]
  proof sections_hold_every_price(sections, books.purchases)
  added_up(period, sections)
}

fn added_up(period: Period, take sections: List<Section>) -> Statement {
  proved require sections.map(section => section.category) == Category.all
  claim identical(result.sections, old sections) and result.period == period

  total = outcome.total(sections.map(section => section.total))
  Statement { period, sections, total }
}

fn Section.to_date(self) -> Euros { @earlier + @total.claimed }

// What's left of the category's limit after this period, or none if it has no limit.
pub fn Section.left(self) -> Euros? { (try @most) - @total.claimed }

fn Section.entries(self) -> List<Entry> {
  @lines.map(line => Entry {
    id: line.id,
    category: @category,
    name: line.name,
    hours: line.hours,
    amount: line.outcome.claimed,
  })
}

pub fn Statement.entries(self) -> List<Entry> { @sections.flat_map(section => section.entries()) }

spec fn is_within(claimed: Int, limit: Limit, personnel: Int) -> Bool {
  (if limit.budget is some(budget) { claimed <= budget.units })
    and (if limit.share_of_personnel is some(share) { claimed * 10_000 <= personnel * share.units })
}

// A period has just what earlier ones left of the whole grant's limit.
spec fn Section.has_rest_of(self, limit: Euros?) -> Bool {
  if limit is some(whole) {
    @most is some(rest) and rest.units == whole.units - @earlier.units
  } else {
    @most is none
  }
}

// Under its limit, a section has the lines just as they were worked out. Over it, the section
// claims exactly the limit, and its lines share the cut in proportion.
spec fn Section.is_held_from(self, worked_out: [Line]) -> Bool {
  opaque
  wanted = worked_out.sum(line => line.outcome.claimed.units)
  allowed = min(wanted, @most?.units else wanted)
  @total.claimed.units == allowed and @lines.size == worked_out.size and every i, line in @lines {
    before = worked_out[i]
    line.id == before.id
      and line.name == before.name
      and line.outcome.is_cut_from(before.outcome)
      and (if allowed == wanted { line.outcome == before.outcome })
      and limits.is_in_proportion(
        line.outcome.claimed.units, before.outcome.claimed.units, allowed, wanted, i,
      )
  }
}

spec fn stays_within_its_purchase(
  line: Line,
  books: Books,
  period: Period,
  earlier: [Entry],
) -> Bool {
  any purchase in books.purchases {
    purchase.id == line.id
      and line.outcome.claimed
        <= spreading.work_out(
          purchase,
          period,
          tally.euros(earlier, :record(purchase.id)),
        ).outcome.claimed
  }
}

spec fn price_of(purchases: [Purchase], category: Category) -> Int {
  purchases
    .filter(purchase => purchase.item.category() == category)
    .sum(purchase => purchase.item.price().units)
}

proof fn sections_hold_every_price(sections: [Section], purchases: [Purchase]) {
  require sections.size == 5
  require sections[1].total.entered.units == price_of(purchases, :equipment)
  require sections[2].total.entered.units == price_of(purchases, :materials)
  require sections[3].total.entered.units == price_of(purchases, :travel)
  require sections[4].total.entered.units == price_of(purchases, :subcontracting)
  claim sections.sum(section => section.total.entered.units)
    == sections[0].total.entered.units + purchases.sum(purchase => purchase.item.price().units)

  each_purchase_has_one_section(purchases)
}

proof fn each_purchase_has_one_section(purchases: [Purchase]) {
  claim purchases.sum(purchase => purchase.item.price().units)
    == price_of(purchases, :equipment)
      + price_of(purchases, :materials)
      + price_of(purchases, :travel)
      + price_of(purchases, :subcontracting)

  if purchases.size > 0 { each_purchase_has_one_section(purchases[1..]) }
}

pub fn Statement.line(self, id: Id) -> Line? {
  claim if result is some(line) {
    line.id == id and any section in @sections { section.lines.has(line) }
  } else {
    every section in @sections {
      every line in section.lines { line.id != id }
    }
  }

  @sections.flat_map(section => section.lines).first_where(line => line.id == id)
}

fn member_lines(books: Books, period: Period) -> List<Line> {
  claim result.sum(line => line.outcome.entered) == books.members.sum(member => member.total_cost())
  claim result.size == books.members.size
  claim every i, member in books.members {
    result[i].id == member.id
      and result[i].name == member.person.name
      and result[i].hours
        == personnel.work_out(member, period, books.terms.hourly_ceiling).hours.claimable
      and result[i].outcome
        == personnel.work_out(member, period, books.terms.hourly_ceiling).outcome
  }

  books.members.map(member => {
    working = personnel.work_out(member, period, books.terms.hourly_ceiling)
    Line {
      id: member.id,
      name: member.person.name,
      outcome: working.outcome,
      hours: working.hours.claimable,
    }
  })
}

fn purchase_lines(
  books: Books,
  category: Category,
  period: Period,
  earlier: [Entry],
) -> List<Line> {
  spec listed = books.purchases.filter(purchase => purchase.item.category() == category)
  claim result.sum(line => line.outcome.entered.units) == price_of(books.purchases, category)
  claim result.size == listed.size
  claim every i, purchase in listed {
    result[i].id == purchase.id
      and result[i].name == purchase.item.name()
      and result[i].outcome
        == spreading.work_out(purchase, period, tally.euros(earlier, :record(purchase.id))).outcome
  }

  bought = books.purchases.filter(purchase => purchase.item.category() == category)
  var lines = List<Line>()
  for purchase in bought {
    claimed = tally.euros(earlier, :record(purchase.id))
    working = spreading.work_out(purchase, period, claimed)
    lines.push(Line {
      id: purchase.id,
      name: purchase.item.name(),
      outcome: working.outcome,
      earlier: claimed,
    })
  }

  lines
}

fn purchases_in(
  category: Category,
  books: Books,
  period: Period,
  earlier: [Entry],
  personnel_claimed: Euros,
) -> Section {
  require personnel_claimed >= 0
  claim result.category == category
  claim result.earlier.units == tally.total(earlier, :category(category))
  claim result.has_rest_of(limits.most_allowed(books.terms.limit_for(category), personnel_claimed))
  claim is_within(
    result.earlier.units + result.total.claimed.units,
    books.terms.limit_for(category),
    personnel_claimed.units,
  )
  claim result.total.entered.units == price_of(books.purchases, category)
  claim result.is_held_from(purchase_lines(books, category, period, earlier))
  claim every line in result.lines { stays_within_its_purchase(line, books, period, earlier) }

  limit = limits.most_allowed(books.terms.limit_for(category), personnel_claimed)
  limited(category, purchase_lines(books, category, period, earlier), limit, earlier)
}

fn limited(category: Category, lines: [Line], limit: Euros?, earlier: [Entry]) -> Section {
  spec wanted = lines.sum(line => line.outcome.claimed)
  claim result.category == category and result.has_rest_of(limit)
  claim result.earlier.units == tally.total(earlier, :category(category))
  claim result.total.claimed == min(wanted, result.most else wanted)
  claim result.total.entered == lines.sum(line => line.outcome.entered)

  claim result.is_held_from(lines)

  // A limit only ever lowers a line's claim.
  claim result.lines.size == lines.size
  claim every i, line in result.lines {
    line.id == lines[i].id and line.outcome.claimed <= lines[i].outcome.claimed
  }

  used = tally.euros(earlier, :category(category))
  most = limit.map(whole => whole - used)
  kept = limits.hold_to(lines.map(line => line.outcome.claimed), most)
  var held = List<Line>()
  for i, line in lines {
    held.push(Line { ..line, outcome: line.outcome.limited_to(kept[i]) })
  }

  Section {
    category,
    earlier: used,
    most,
    total: outcome.total(held.map(line => line.outcome)),
    lines: held,
  }
}
