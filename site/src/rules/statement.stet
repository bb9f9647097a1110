// Draws up the cost statement from the books.
import ./books { Books }
import ./limits
import ./names { Id }
import ./outcome { Cause, Outcome }
import ./personnel
import ./purchases { Purchase }
import ./spreading
import ./terms { Category, Limit }
import ./units { Euros, Percent, percent_of }

// One member or purchase.
pub data Line { key id: Id, name: Text, outcome: Outcome }

pub type Section {
  pub readonly category: Category,
  pub readonly most: Euros?,
  pub readonly lines: List<Line>,
  pub readonly total: Outcome,
}
  claim @total.entered == @lines.sum(line => line.outcome.entered)
  claim @total.claimed == @lines.sum(line => line.outcome.claimed)
  claim every cause: Cause {
    @total.amount_for(cause) == @lines.sum(line => line.outcome.amount_for(cause))
  }
  claim @total.claimed <= (@most else @total.claimed)

pub type Statement {
  pub readonly sections: List<Section>,
  pub readonly total: Outcome,
  pub readonly requested: Euros,
}
  claim @total.entered == @sections.sum(section => section.total.entered)
  claim @total.claimed == @sections.sum(section => section.total.claimed)
  claim every cause: Cause {
    @total.amount_for(cause) == @sections.sum(section => section.total.amount_for(cause))
  }
  claim 0 <= @requested <= @total.claimed

pub fn draw_up(books: Books) -> Statement {
  // Every cent in the books is on the statement, where it's either claimed or disallowed.
  claim result.total.claimed + result.total.disallowed()
    == books.members.sum(member => member.total_cost())
      + books.purchases.sum(purchase => purchase.item.price())
  claim result.sections.map(section => section.category) == Category.all
  claim every section in result.sections {
    is_within(
      section.total.claimed,
      books.terms.limit_for(section.category),
      result.sections[0].total.claimed,
    )
  }

  // No line claims more than its own working allows.
  claim result.sections[0].lines.size == books.members.size
  claim every i, line in result.sections[0].lines {
    line.outcome.claimed
      <= personnel.work_out(
        books.members[i],
        books.periods()[0],
        books.terms.hourly_ceiling,
      ).outcome.claimed
  }

  claim every section in result.sections[1..] {
    every line in section.lines { stays_within_its_purchase(line, books) }
  }

  // Each member and purchase has its line, which loses no more than its category's limit calls for.
  claim result.sections[0].is_held_from(member_lines(books))
  claim every section in result.sections[1..] {
    section.is_held_from(purchase_lines(books, section.category))
  }

  claim every section in result.sections {
    section.most == limits.most_allowed(
      books.terms.limit_for(section.category),
      result.sections[0].total.claimed,
    )
  }

  claim result.requested.units
    == result.total.claimed.units * books.terms.funding_rate.units / 10_000

  staff = limited(:personnel, member_lines(books), books.terms.personnel_budget)
  personnel_claimed = staff.total.claimed
  sections: List<Section> = [
    staff,
    purchases_in(:equipment, books, personnel_claimed),
    purchases_in(:materials, books, personnel_claimed),
    purchases_in(:travel, books, personnel_claimed),
    purchases_in(:subcontracting, books, personnel_claimed),
  ]
  proof sections_hold_every_price(sections, books.purchases)
  added_up(sections, books.terms.funding_rate)
}

fn added_up(take sections: List<Section>, funding_rate: Percent) -> Statement {
  claim identical(result.sections, old sections)
  claim result.requested.units == result.total.claimed.units * funding_rate.units / 10_000

  total = outcome.total(sections.map(section => section.total))
  Statement { sections, total, requested: percent_of(total.claimed, funding_rate) }
}

spec fn is_within(claimed: Euros, limit: Limit, personnel: Euros) -> Bool {
  (if limit.budget is some(budget) { claimed <= budget })
    and (if limit.share_of_personnel is some(share) {
      claimed.units * 10_000 <= personnel.units * share.units
    })
}

// Under its limit, a section has the lines just as they were worked out. Over it, the section
// claims exactly the limit, and its lines share the cut in proportion.
spec fn Section.is_held_from(self, worked_out: [Line]) -> Bool {
  opaque
  wanted = worked_out.sum(line => line.outcome.claimed.units)
  allowed = min(wanted, @most?.units else wanted)
  @total.claimed.units == allowed and @lines.size == worked_out.size and every i, line in @lines {
    before = worked_out[i]
    line.id == before.id
      and line.name == before.name
      and line.outcome.is_cut_from(before.outcome)
      and (if allowed == wanted { line.outcome == before.outcome })
      and limits.is_in_proportion(
        line.outcome.claimed.units, before.outcome.claimed.units, allowed, wanted, i,
      )
  }
}

spec fn stays_within_its_purchase(line: Line, books: Books) -> Bool {
  any purchase in books.purchases {
    purchase.id == line.id
      and line.outcome.claimed
        <= spreading.work_out(purchase, books.periods()[0], 0).outcome.claimed
  }
}

spec fn price_of(purchases: [Purchase], category: Category) -> Int {
  purchases
    .filter(purchase => purchase.item.category() == category)
    .sum(purchase => purchase.item.price().units)
}

proof fn sections_hold_every_price(sections: [Section], purchases: [Purchase]) {
  require sections.size == 5
  require sections[1].total.entered.units == price_of(purchases, :equipment)
  require sections[2].total.entered.units == price_of(purchases, :materials)
  require sections[3].total.entered.units == price_of(purchases, :travel)
  require sections[4].total.entered.units == price_of(purchases, :subcontracting)
  claim sections.sum(section => section.total.entered.units)
    == sections[0].total.entered.units + purchases.sum(purchase => purchase.item.price().units)

  each_purchase_has_one_section(purchases)
}

proof fn each_purchase_has_one_section(purchases: [Purchase]) {
  claim purchases.sum(purchase => purchase.item.price().units)
    == price_of(purchases, :equipment)
      + price_of(purchases, :materials)
      + price_of(purchases, :travel)
      + price_of(purchases, :subcontracting)

  if purchases.size > 0 { each_purchase_has_one_section(purchases[1..]) }
}

pub fn Statement.line(self, id: Id) -> Line? {
  claim if result is some(line) {
    line.id == id and any section in @sections { section.lines.has(line) }
  } else {
    every section in @sections {
      every line in section.lines { line.id != id }
    }
  }

  @sections.flat_map(section => section.lines).first_where(line => line.id == id)
}

fn member_lines(books: Books) -> List<Line> {
  claim result.sum(line => line.outcome.entered) == books.members.sum(member => member.total_cost())
  claim result.size == books.members.size
  claim every i, member in books.members {
    result[i].id == member.id
      and result[i].name == member.person.name
      and result[i].outcome
        == personnel.work_out(member, books.periods()[0], books.terms.hourly_ceiling).outcome
  }

  books.members.map(member => Line {
    id: member.id,
    name: member.person.name,
    outcome: personnel.work_out(member, books.periods()[0], books.terms.hourly_ceiling).outcome,
  })
}

fn purchase_lines(books: Books, category: Category) -> List<Line> {
  spec listed = books.purchases.filter(purchase => purchase.item.category() == category)
  claim result.sum(line => line.outcome.entered.units) == price_of(books.purchases, category)
  claim result.size == listed.size
  claim every i, purchase in listed {
    result[i].id == purchase.id
      and result[i].name == purchase.item.name()
      and result[i].outcome == spreading.work_out(purchase, books.periods()[0], 0).outcome
  }

  bought = books.purchases.filter(purchase => purchase.item.category() == category)
  var lines = List<Line>()
  for purchase in bought {
    working = spreading.work_out(purchase, books.periods()[0], 0)
    lines.push(Line { id: purchase.id, name: purchase.item.name(), outcome: working.outcome })
  }

  lines
}

fn purchases_in(category: Category, books: Books, personnel_claimed: Euros) -> Section {
  require personnel_claimed >= 0
  claim result.category == category
  claim result.most == limits.most_allowed(books.terms.limit_for(category), personnel_claimed)
  claim is_within(result.total.claimed, books.terms.limit_for(category), personnel_claimed)
  claim result.total.entered.units == price_of(books.purchases, category)
  claim result.is_held_from(purchase_lines(books, category))
  claim every line in result.lines { stays_within_its_purchase(line, books) }

  most = limits.most_allowed(books.terms.limit_for(category), personnel_claimed)
  limited(category, purchase_lines(books, category), most)
}

fn limited(category: Category, lines: [Line], most: Euros?) -> Section {
  require (most else 0) >= 0
  spec wanted = lines.sum(line => line.outcome.claimed)
  claim result.category == category and result.most == most
  claim result.total.claimed == min(wanted, most else wanted)
  claim result.total.entered == lines.sum(line => line.outcome.entered)

  claim result.is_held_from(lines)

  // A limit only ever lowers a line's claim.
  claim result.lines.size == lines.size
  claim every i, line in result.lines {
    line.id == lines[i].id and line.outcome.claimed <= lines[i].outcome.claimed
  }

  kept = limits.hold_to(lines.map(line => line.outcome.claimed), most)
  var held = List<Line>()
  for i, line in lines {
    held.push(Line { ..line, outcome: line.outcome.limited_to(kept[i]) })
  }

  Section { category, most, total: outcome.total(held.map(line => line.outcome)), lines: held }
}
