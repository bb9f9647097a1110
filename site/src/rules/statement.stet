// Draws up each period's cost statement from the books.
import json { Json }
import ./books { Books }
import ./limits
import ./names { Id }
import ./outcome { Cause, Outcome }
import ./periods { Period }
import ./personnel
import ./purchases { Purchase }
import ./spreading
import ./tally { Entry, Measure }
import ./terms { Category, Limit }
import ./units { Euros, Hours }

// One member or purchase.
pub data Line {
  key id: Id,
  name: Text,
  outcome: Outcome,
  hours: Hours = 0,    // The hours that are claimed, for a member.
  earlier: Euros = 0,  // What earlier periods claim, for a purchase.
}

pub type Section {
  pub readonly category: Category,
  pub readonly earlier: Euros,  // What earlier periods claim.
  pub readonly most: Euros?,    // What they leave of the limit.
  pub readonly lines: List<Line>,
  pub readonly total: Outcome,
}
  claim @total.entered == @lines.sum(line => line.outcome.entered)
  claim @total.claimed == @lines.sum(line => line.outcome.claimed)
  claim every cause in Cause.all {
    @total.amount_for(cause) == @lines.sum(line => line.outcome.amount_for(cause))
  }
  claim @total.claimed <= (@most else @total.claimed)

pub Section is Json

pub type Statement {
  pub readonly period: Period,
  pub readonly sections: List<Section>,
  pub readonly total: Outcome,
}
  claim @sections.map(section => section.category) == Category.all
  claim @total.entered == @sections.sum(section => section.total.entered)
  claim @total.claimed == @sections.sum(section => section.total.claimed)
  claim every cause in Cause.all {
    @total.amount_for(cause) == @sections.sum(section => section.total.amount_for(cause))
  }

pub Statement is Json

// Returns a statement for each period, from today's books.
pub fn draw_up(books: Books) -> List<Statement> {
  claim result.size == books.divisions.size + 1
  claim every i, statement in result { statement.period == books.periods()[i] }
  claim keeps_limits(books, result.flat_map(statement => statement.listed()))
  claim keeps_prices(books, result.flat_map(statement => statement.listed()))

  // Each has all that's claimed of `draw_up_period`.
  claim every statement in result { statement.is_drawn_from(books) }

  // Each period begins from just what the ones before it claim.
  claim every i, statement in result { statement.follows(result[..i].flat_map(it => it.listed())) }

  var statements = List<Statement>(), earlier = List<Entry>()
  for period in books.periods() {
    invariant every statement in statements { statement.is_drawn_from(books) }
    invariant keeps_limits(books, earlier) and keeps_prices(books, earlier)
    invariant every measure: Measure {
      tally.total(earlier, measure) == tally.total(statements.flat_map(it => it.listed()), measure)
    }

    invariant every i, statement in statements {
      statement.follows(statements[..i].flat_map(it => it.listed()))
    }

    statement = draw_up_period(books, period, earlier)
    prove statement.is_drawn_from(books)
    prove statement.follows(statements.flat_map(it => it.listed()))
    tally.add(edit earlier, statement.entries())
    spec before = statements
    statements.push(statement)
    prove every i in 0..=before.size { identical(statements[..i], before[..i]) }
  }

  statements
}

// No category exceeds its limit.
pub spec fn keeps_limits(books: Books, claimed: [Entry]) -> Bool {
  every category: Category {
    is_within(
      tally.total(claimed, :category(category)),
      books.terms.limit_for(category),
      tally.total(claimed, :category(:personnel)),
    )
  }
}

// No purchase's claims and other grants' charges exceed its price.
pub spec fn keeps_prices(books: Books, claimed: [Entry]) -> Bool {
  every purchase in books.purchases {
    tally.total(claimed, :record(purchase.id)) >= 0 and left_of(purchase, claimed) >= 0
  }
}

spec fn left_of(purchase: Purchase, claimed: [Entry]) -> Int {
  purchase.item.price().units
    - purchase.charges.sum(charge => charge.amount.units)
    - tally.total(claimed, :record(purchase.id))
}

spec fn Statement.is_drawn_from(self, books: Books) -> Bool {
  any earlier: List<Entry> {
    keeps_prices(books, earlier)
      and draw_up_period(books, @period, earlier) returns _
      and draw_up_period(books, @period, earlier) == self
  }
}

spec fn Statement.follows(self, earlier: [Entry]) -> Bool {
  opaque
  every section in @sections {
    section.earlier.units == tally.total(earlier, :category(section.category))
      and (section.category == :personnel or every line in section.lines {
        line.earlier.units == tally.total(earlier, :record(line.id))
      })
  }
}

// `earlier` is what the periods before this one claim.
fn draw_up_period(books: Books, period: Period, earlier: [Entry]) -> Statement {
  proved require keeps_prices(books, earlier)
  spec personnel_to_date =
    tally.total(earlier, :category(:personnel)) + result.sections[0].total.claimed.units

  // Every cent in the books is on the statement, where it's either claimed or disallowed.
  claim result.total.claimed + result.total.disallowed()
    == books.members.sum(member => member.total_cost())
      + books.purchases.sum(purchase => purchase.item.price())
  claim result.period == period and result.follows(earlier)
  claim every purchase in books.purchases {
    0
      <= result.sections.sum(section => claimed_for(section.lines, purchase.id))
      <= left_of(purchase, earlier)
  }

  claim every section in result.sections {
    is_within(
      section.earlier.units + section.total.claimed.units,
      books.terms.limit_for(section.category),
      personnel_to_date,
    )
  }

  // No line claims more than its own working allows.
  claim result.sections[0].lines.size == books.members.size
  claim every i, line in result.sections[0].lines {
    line.outcome.claimed
      <= personnel.work_out(books.members[i], period, books.terms.hourly_ceiling).outcome.claimed
  }

  claim every section in result.sections[1..] {
    every line in section.lines { stays_within_its_purchase(line, books, period, earlier) }
  }

  // Each member and purchase has its line, which loses no more than its category's limit calls for.
  claim result.sections[0].is_held_from(member_lines(books, period))
  claim every section in result.sections[1..] {
    section.is_held_from(purchase_lines(books, section.category, period, earlier))
  }

  claim every section in result.sections {
    section.has_rest_of(
      limits.most_allowed(books.terms.limit_for(section.category), result.sections[0].to_date())
    )
  }

  staff = section_within_limit(
    :personnel,
    member_lines(books, period),
    books.terms.personnel_budget,
    earlier,
  )
  personnel_claimed = staff.to_date()
  sections: List<Section> = [
    staff,
    purchases_in(:equipment, books, period, earlier, personnel_claimed),
    purchases_in(:materials, books, period, earlier, personnel_claimed),
    purchases_in(:travel, books, period, earlier, personnel_claimed),
    purchases_in(:subcontracting, books, period, earlier, personnel_claimed),
  ]
  proof sections_hold_every_price(sections, books.purchases)
  prove every purchase in books.purchases {
    0
      <= sections.sum(section => claimed_for(section.lines, purchase.id))
      <= left_of(purchase, earlier)
  } by {
    is_claimed_outside_personnel(sections, purchase.id)
  }

  added_up(period, sections)
}

fn added_up(period: Period, take sections: List<Section>) -> Statement {
  proved require sections.map(section => section.category) == Category.all
  claim identical(result.sections, old sections) and result.period == period

  total = outcome.total(sections.map(section => section.total))
  Statement { period, sections, total }
}

fn Section.to_date(self) -> Euros { @earlier + @total.claimed }

// What's left of the category's limit after this period, or none if it has no limit.
pub fn Section.left(self) -> Euros? { (try @most) - @total.claimed }

spec fn Section.listed(self) -> [Entry] {
  @lines.map(line => Entry {
    id: line.id,
    category: @category,
    name: line.name,
    hours: line.hours,
    amount: line.outcome.claimed,
  })
}

// What the statement claims for each line.
pub spec fn Statement.listed(self) -> [Entry] { @sections.flat_map(section => section.listed()) }

fn Section.entries(self) -> List<Entry> {
  claim result == @listed()
  claim tally.total(result, :everything) == @total.claimed.units
  claim every id: Id { tally.total(result, :record(id)) == claimed_for(@lines, id) }
  claim every category: Category {
    tally.total(result, :category(category))
      == if category == @category { @total.claimed.units } else { 0 }
  }

  @lines.map(line => Entry {
    id: line.id,
    category: @category,
    name: line.name,
    hours: line.hours,
    amount: line.outcome.claimed,
  })
}

pub fn Statement.entries(self) -> List<Entry> {
  claim result == @listed()
  claim tally.total(result, :everything) == @total.claimed.units
  claim every id: Id {
    tally.total(result, :record(id)) == @sections.sum(section => claimed_for(section.lines, id))
  }

  claim every category: Category {
    tally.total(result, :category(category)) == @sections[Int(category)].total.claimed.units
  }

  var all = List<Entry>()
  for done, section in @sections {
    invariant all == @sections[..done].flat_map(it => it.listed())
    invariant tally.total(all, :everything) == @sections[..done].sum(it => it.total.claimed.units)

    invariant every category: Category {
      tally.total(all, :category(category))
        == if Int(category) < done { @sections[Int(category)].total.claimed.units } else { 0 }
    }

    all.append(section.entries())
  }

  all
}

spec fn is_within(claimed: Int, limit: Limit, personnel: Int) -> Bool {
  (if limit.budget is some(budget) { claimed <= budget.units })
    and (if limit.share_of_personnel is some(share) { claimed * 10_000 <= personnel * share.units })
}

// A period has just what earlier ones left of the whole grant's limit.
spec fn Section.has_rest_of(self, limit: Euros?) -> Bool {
  if limit is some(whole) {
    @most is some(rest) and rest.units == whole.units - @earlier.units
  } else {
    @most is none
  }
}

// Under its limit, a section has the lines just as they were worked out. Over it, the section
// claims exactly the limit, and its lines share the cut in proportion.
spec fn Section.is_held_from(self, worked_out: [Line]) -> Bool {
  opaque
  wanted = worked_out.sum(line => line.outcome.claimed.units)
  allowed = min(wanted, @most?.units else wanted)
  @total.claimed.units == allowed and @lines.size == worked_out.size and every i, line in @lines {
    before = worked_out[i]
    line.id == before.id
      and line.name == before.name
      and line.hours == before.hours
      and line.outcome.is_cut_from(before.outcome)
      and (if allowed == wanted { line.outcome == before.outcome })
      and limits.is_in_proportion(
        line.outcome.claimed.units, before.outcome.claimed.units, allowed, wanted, i,
      )
  }
}

spec fn stays_within_its_purchase(
  line: Line,
  books: Books,
  period: Period,
  earlier: [Entry],
) -> Bool {
  any purchase in books.purchases {
    purchase.id == line.id
      and line.earlier.units == tally.total(earlier, :record(purchase.id))
      and line.outcome.claimed <= spreading.work_out(purchase, period, line.earlier).outcome.claimed
  }
}

spec fn price_of(purchases: [Purchase], category: Category) -> Int {
  purchases
    .filter(purchase => purchase.item.category() == category)
    .sum(purchase => purchase.item.price().units)
}

proof fn sections_hold_every_price(sections: [Section], purchases: [Purchase]) {
  require sections.size == 5
  require sections[1].total.entered.units == price_of(purchases, :equipment)
  require sections[2].total.entered.units == price_of(purchases, :materials)
  require sections[3].total.entered.units == price_of(purchases, :travel)
  require sections[4].total.entered.units == price_of(purchases, :subcontracting)
  claim sections.sum(section => section.total.entered.units)
    == sections[0].total.entered.units + purchases.sum(purchase => purchase.item.price().units)

  each_purchase_has_one_section(purchases)
}

proof fn each_purchase_has_one_section(purchases: [Purchase]) {
  claim purchases.sum(purchase => purchase.item.price().units)
    == price_of(purchases, :equipment)
      + price_of(purchases, :materials)
      + price_of(purchases, :travel)
      + price_of(purchases, :subcontracting)

  if purchases.size > 0 { each_purchase_has_one_section(purchases[1..]) }
}

pub fn Statement.line(self, id: Id) -> Line? {
  claim if result is some(line) {
    line.id == id and any section in @sections { section.lines.has(line) }
  } else {
    every section in @sections {
      every line in section.lines { line.id != id }
    }
  }

  @sections.flat_map(section => section.lines).first_where(line => line.id == id)
}

fn member_lines(books: Books, period: Period) -> List<Line> {
  claim result.sum(line => line.outcome.entered) == books.members.sum(member => member.total_cost())
  claim result.size == books.members.size
  claim every i, member in books.members {
    result[i].id == member.id
      and result[i].name == member.person.name
      and result[i].hours
        == personnel.work_out(member, period, books.terms.hourly_ceiling).hours.claimable
      and result[i].outcome
        == personnel.work_out(member, period, books.terms.hourly_ceiling).outcome
  }

  books.members.map(member => {
    working = personnel.work_out(member, period, books.terms.hourly_ceiling)
    Line {
      id: member.id,
      name: member.person.name,
      outcome: working.outcome,
      hours: working.hours.claimable,
    }
  })
}

fn purchase_lines(
  books: Books,
  category: Category,
  period: Period,
  earlier: [Entry],
) -> List<Line> {
  proved require keeps_prices(books, earlier)
  spec listed = books.purchases.filter(purchase => purchase.item.category() == category)
  claim result.sum(line => line.outcome.entered.units) == price_of(books.purchases, category)
  claim result.size == listed.size
  claim every i, purchase in listed {
    result[i].id == purchase.id
      and result[i].name == purchase.item.name()
      and result[i].earlier.units == tally.total(earlier, :record(purchase.id))
      and result[i].outcome == spreading.work_out(purchase, period, result[i].earlier).outcome
  }

  claim result.all_distinct(line => line.id)
  claim every purchase in books.purchases {
    every line in result {
      line.id != purchase.id or line.outcome.claimed.units <= room_in(category, purchase, earlier)
    }
  }

  bought = books.purchases.filter(purchase => purchase.item.category() == category)
  var lines = List<Line>()
  for purchase in bought {
    claimed = tally.euros(earlier, :record(purchase.id))
    working = spreading.work_out(purchase, period, claimed)
    lines.push(Line {
      id: purchase.id,
      name: purchase.item.name(),
      outcome: working.outcome,
      earlier: claimed,
    })
  }

  lines
}

fn purchases_in(
  category: Category,
  books: Books,
  period: Period,
  earlier: [Entry],
  personnel_claimed: Euros,
) -> Section {
  proved require keeps_prices(books, earlier)
  require personnel_claimed >= 0
  claim result.category == category
  claim result.earlier.units == tally.total(earlier, :category(category))
  claim result.has_rest_of(limits.most_allowed(books.terms.limit_for(category), personnel_claimed))
  claim is_within(
    result.earlier.units + result.total.claimed.units,
    books.terms.limit_for(category),
    personnel_claimed.units,
  )
  claim result.total.entered.units == price_of(books.purchases, category)
  claim result.is_held_from(purchase_lines(books, category, period, earlier))
  claim every line in result.lines { stays_within_its_purchase(line, books, period, earlier) }
  claim every purchase in books.purchases {
    0 <= claimed_for(result.lines, purchase.id) <= room_in(category, purchase, earlier)
  }

  limit = limits.most_allowed(books.terms.limit_for(category), personnel_claimed)
  section =
    section_within_limit(category, purchase_lines(books, category, period, earlier), limit, earlier)
  prove every purchase in books.purchases {
    0 <= claimed_for(section.lines, purchase.id) <= room_in(category, purchase, earlier)
  } by {
    has_one_line(section.lines, purchase.id, room_in(category, purchase, earlier))
  }

  section
}

spec fn room_in(category: Category, purchase: Purchase, earlier: [Entry]) -> Int {
  if purchase.item.category() == category { left_of(purchase, earlier) } else { 0 }
}

spec fn claimed_for(lines: [Line], id: Id) -> Int {
  lines.sum(line => if line.id == id { line.outcome.claimed.units } else { 0 })
}

// A purchase has no line among the personnel, so its whole claim is in the other four sections. The
// prover needs that sum written out, to add up the bounds that it has for each.
proof fn is_claimed_outside_personnel(sections: [Section], id: Id) {
  require sections.size == 5 and every line in sections[0].lines { line.id != id }
  claim sections.sum(section => claimed_for(section.lines, id))
    == claimed_for(sections[1].lines, id)
      + claimed_for(sections[2].lines, id)
      + claimed_for(sections[3].lines, id)
      + claimed_for(sections[4].lines, id)
}

proof fn has_one_line(lines: [Line], id: Id, most: Int) {
  require lines.all_distinct(line => line.id) and most >= 0
  require every line in lines { line.id != id or line.outcome.claimed.units <= most }
  claim 0 <= claimed_for(lines, id) <= most

  if lines.size > 0 {
    has_one_line(lines[1..], id, if lines[0].id == id { 0 } else { most })
  }
}

// Makes a category's section from its lines, and cuts their claims to what the `earlier` periods
// left of `limit`, which is for the whole grant.
fn section_within_limit(
  category: Category,
  lines: [Line],
  limit: Euros?,
  earlier: [Entry],
) -> Section {
  spec wanted = lines.sum(line => line.outcome.claimed)
  claim result.category == category and result.has_rest_of(limit)
  claim result.earlier.units == tally.total(earlier, :category(category))
  claim result.total.claimed == min(wanted, result.most else wanted)
  claim result.total.entered == lines.sum(line => line.outcome.entered)

  claim result.is_held_from(lines)

  // A limit only ever lowers a line's claim.
  claim result.lines.size == lines.size
  claim every i, line in result.lines {
    line.id == lines[i].id
      and line.earlier == lines[i].earlier
      and line.outcome.claimed <= lines[i].outcome.claimed
  }

  used = tally.euros(earlier, :category(category))
  most = limit.map(whole => whole - used)
  kept = limits.hold_to(lines.map(line => line.outcome.claimed), most)
  var held = List<Line>()
  for i, line in lines {
    held.push(Line { ..line, outcome: line.outcome.limited_to(kept[i]) })
  }

  Section {
    category,
    earlier: used,
    most,
    total: outcome.total(held.map(line => line.outcome)),
    lines: held,
  }
}
