// Everything that the finance team enters, and the changes that can be made to it.
import json { Json }
import time
import ./members { Member, Person, Timesheet }
import ./names { Id, Name, is_same_name, older_key_of }
import ./periods { Period }
import ./purchases { Charge, Item, Purchase }
import ./reporting { Submission }
import ./spans { Span }
import ./terms { Terms }
import ./units { Percent }

pub data OtherGrant { key id: Id, name: Name }

// These claims are all that's asked of saved books, so no change can save books that won't open.
pub type Books {
  pub readonly terms: Terms,
  pub readonly members: List<Member> = [],
  pub readonly purchases: List<Purchase> = [],
  pub readonly other_grants: List<OtherGrant> = [],
  pub readonly next_id: Id = 1,
  pub readonly divisions: List<time.YearMonth> = [],
  pub readonly submitted: List<Submission> = [],
}
  // No reporting period is empty.
  claim periods.can_divide(@terms.grant(), @divisions)
  // The submitted periods are the first ones, and still have the dates that they were submitted
  // with.
  claim keeps_dates(@submitted, @terms.grant(), @divisions)
  // Only reopening a period can change what was kept of it.
  claim every method except [reopen] {
    @submitted.size >= (old @submitted).size
      and every i, kept in old @submitted { @submitted[i] == kept }
  }
  // No two records have the same id, and none has an id that's still to be given out.
  claim @members.all_distinct(member => member.id)
  claim @purchases.all_distinct(purchase => purchase.id)
  claim @other_grants.all_distinct(grant => grant.id)
  claim every member in @members {
    every purchase in @purchases { member.id != purchase.id }
  }
  claim every member in @members { member.id < @next_id and not lists(@other_grants, member.id) }
  claim every purchase in @purchases {
    purchase.id < @next_id and not lists(@other_grants, purchase.id)
  }
  claim every grant in @other_grants { grant.id < @next_id }
  // Nobody and nothing is entered twice, by the older test of names. Each `save` has the stricter.
  claim @members.all_distinct(member => older_key_of(member.person.name))
  claim @purchases.all_distinct(purchase => older_key_of(purchase.item.name()))
  claim @other_grants.all_distinct(grant => older_key_of(grant.name))
  // Every hour and euro that's charged elsewhere is charged to a grant in the books.
  claim every member in @members {
    every sheet in member.sheets {
      every booking in sheet.bookings { lists(@other_grants, booking.grant) }
    }
  }
  claim every purchase in @purchases {
    every charge in purchase.charges { lists(@other_grants, charge.grant) }
  }

spec fn lists(grants: [OtherGrant], id: Id) -> Bool {
  any grant in grants { grant.id == id }
}

fn keeps_dates(submitted: [Submission], grant: Span, divisions: [time.YearMonth]) -> Bool {
  every place, kept in submitted { kept.report.statement.period.is_at(place, grant, divisions) }
}

pub proof fn has_a_period_for_each_submission(books: Books) {
  claim books.submitted.size <= books.divisions.size + 1
}

pub fn Books.new(take terms: Terms) -> Books { Books { terms } }

// Books as they're saved. Testing the claims as they're written would compare every pair of names.
data Saved {
  terms: Terms,
  members: List<Member> = [],
  purchases: List<Purchase> = [],
  other_grants: List<OtherGrant> = [],
  next_id: Id = 1,
  divisions: List<time.YearMonth> = [],
  submitted: List<Submission> = [],
}

pub Saved is Json { omits_defaults = true }

pub Books is StandIn {
  fn stand_in(self) -> Saved {
    Saved {
      terms: @terms,
      members: @members,
      purchases: @purchases,
      other_grants: @other_grants,
      next_id: @next_id,
      divisions: @divisions,
      submitted: @submitted,
    }
  }

  fn from_stand_in(take saved: Saved) -> Books? {
    if not (saved.has_sound_ids() and saved.has_names_that_open()) { return none }
    if not periods.can_divide(saved.terms.grant(), saved.divisions) { return none }
    if not keeps_dates(saved.submitted, saved.terms.grant(), saved.divisions) { return none }
    Saved { terms, members, purchases, other_grants, next_id, divisions, submitted } = take saved
    Books { terms, members, purchases, other_grants, next_id, divisions, submitted }
  }
}

pub Books is Json

// `gone` means that a record was removed, as another tab may do while a form is open.
pub type Refusal = name_taken | gone

pub type PeriodRefusal = empty_period | dates_fixed | out_of_order | changed

// Returns none unless the text is books that the page could have written.
pub fn read(text: Str) -> Books? { json.try_decode<Books>(text) }

// Whatever changes have been made, the books that are saved open again as they were.
pub proof fn opens_again(books: Books) {
  claim Books.from_stand_in(books.stand_in()) == books
  claim read(json.encode(books)) == books
}

fn Saved.has_sound_ids(self) -> Bool {
  grants = @other_grants.map(grant => grant.id)
  ids = grants + @members.map(member => member.id) + @purchases.map(purchase => purchase.id)
  Set.of(ids).size == ids.size
    and ids.all(id => id < @next_id)
    and @members.all(
      member => member.sheets.all(sheet => sheet.bookings.all(booking => grants.has(booking.grant)))
    )
    and @purchases.all(purchase => purchase.charges.all(charge => grants.has(charge.grant)))
}

fn Saved.has_names_that_open(self) -> Bool {
  names.are_distinct_enough_to_open(@members.map(member => Text(member.person.name)))
    and names.are_distinct_enough_to_open(@purchases.map(purchase => Text(purchase.item.name())))
    and names.are_distinct_enough_to_open(@other_grants.map(grant => Text(grant.name)))
}

fn Books.take_id(edit self) -> Id {
  @next_id += 1
  @next_id - 1
}

pub fn Books.member(self, id: Id) -> read Member? {
  @members.first_where(member => member.id == id)
}

pub fn Books.purchase(self, id: Id) -> read Purchase? {
  @purchases.first_where(purchase => purchase.id == id)
}

pub fn Books.grant_name(self, id: Id) -> Text {
  @other_grants.first_where(grant => grant.id == id)?.name else "another grant"
}

// Each of the grant's days is in exactly one period.
pub fn Books.periods(self) -> List<Period> {
  claim result.size == @divisions.size + 1
  claim every i, period in result { period.place == i and period.grant == @terms.grant() }
  claim result[0].days.first == @terms.first_day
    and result[@divisions.size].days.last == @terms.last_day
  claim every i, month in @divisions {
    result[i].days.last == month.last_day()
      and result[i + 1].days.first.day_number() == month.last_day().day_number() + 1
  }

  List.filled_by(@divisions.size + 1, place => periods.at(place, @terms.grant(), @divisions))
}

pub fn Books.set_terms(edit self, take terms: Terms) {
  spec moves_submitted = ((old @submitted).size > 0
      and (old terms).first_day != (old @terms).first_day)
    or ((old @submitted).size > (old @divisions).size
      and (old terms).last_day != (old @terms).last_day)
  claim succeeds
    == (periods.can_divide((old terms).grant(), old @divisions) and not moves_submitted)
  claim if fails { identical(self, old self) } else { @terms == old terms }
  claim identical(self, Books { ..old self, terms: @terms })

  @check_dates(terms.grant(), @divisions)
  @terms = terms
}

pub fn Books.divide_after(edit self, month: time.YearMonth) {
  spec end = periods.end_of(month)
  claim succeeds
    == (@terms.first_day.day_number() <= end < @terms.last_day.day_number()
      and not (old @divisions).has(month)
      and every kept in @submitted { kept.report.statement.period.days.last.day_number() < end })
  claim if fails {
    identical(self, old self)
  } else {
    is_permutation(@divisions, old @divisions + [month])
  }

  claim identical(self, Books { ..old self, divisions: @divisions })

  place = @divisions.find_where(other => periods.end_of(other) >= periods.end_of(month))
    else @divisions.size
  var divisions = copy @divisions
  divisions.insert(place, month)
  @check_dates(@terms.grant(), divisions)
  @divisions = divisions
}

pub fn Books.remove_division(edit self, month: time.YearMonth) {
  claim succeeds
    == any place, other in old @divisions { other == month and place >= @submitted.size }
  claim if fails {
    identical(self, old self)
  } else {
    is_permutation(@divisions + [month], old @divisions)
  }

  claim identical(self, Books { ..old self, divisions: @divisions })

  place = @divisions.find(month) else fail PeriodRefusal.changed
  if place < @submitted.size { fail PeriodRefusal.dates_fixed }
  _ = @divisions.remove(place)
}

fn Books.check_dates(self, grant: Span, divisions: [time.YearMonth]) {
  if not periods.can_divide(grant, divisions) { fail PeriodRefusal.empty_period }
  if not keeps_dates(@submitted, grant, divisions) { fail PeriodRefusal.dates_fixed }
}

// The period is named by its days, since another tab may have divided the grant meanwhile.
pub fn Books.submit(edit self, days: Span) {
  claim if fails {
    identical(self, old self)
  } else {
    @submitted.size == (old @submitted).size + 1
      and @submitted[@submitted.size - 1].report.statement.period.days == days
  }

  claim identical(self, Books { ..old self, submitted: @submitted })

  place = @periods().find_where(period => period.days == days) else fail PeriodRefusal.changed
  if place < @submitted.size { fail PeriodRefusal.changed }
  if place > @submitted.size { fail PeriodRefusal.out_of_order }
  @submitted.push(reporting.next_submission(self))
}

// `kept` has to be the latest submission still.
pub fn Books.reopen(edit self, kept: Submission) {
  claim succeeds == ((old @submitted).last() == kept)
  claim if fails { identical(self, old self) } else { @submitted + [kept] == old @submitted }
  claim identical(self, Books { ..old self, submitted: @submitted })

  if @submitted.last() != kept { fail PeriodRefusal.changed }
  _ = @submitted.pop()
}

// Each `save` adds a record if it's given no id, and returns the record's id.
pub fn Books.save_member(edit self, id: Id?, take person: Person) -> Id {
  spec is_taken = any other in old @members {
    other.id != id and is_same_name(other.person.name, (old person).name)
  }

  spec is_there = id is none or any member in old @members { member.id == id }
  claim succeeds == (is_there and not is_taken)
  claim if fails { identical(self, old self) }
  claim if succeeds {
    result == (id else old @next_id)
      and any member in @members { member.id == result and member.person == old person }
  }

  claim every i, member in old @members {
    @members[i].sheets == member.sheets and (member.id == id or @members[i] == member)
  }

  claim @members.size == (old @members).size + Int(succeeds and id is none)
  claim if succeeds and id is none { @members[@members.size - 1].sheets.is_empty() }
  claim identical(self, Books { ..old self, members: @members, next_id: @next_id })

  if @members.any(other => other.id != id and is_same_name(other.person.name, person.name)) {
    fail Refusal.name_taken
  }

  if id is some(known) {
    @members[@place_of_member(known)].person = person
    return known
  }

  added = @take_id()
  @members.push(Member(added, person))
  added
}

pub fn Books.save_purchase(edit self, id: Id?, take item: Item) -> Id {
  spec is_taken = any other in old @purchases {
    other.id != id and is_same_name(other.item.name(), (old item).name())
  }

  spec fits = id is none or any purchase in old @purchases {
    purchase.id == id and purchase.charged() <= (old item).price()
  }

  claim succeeds == (fits and not is_taken)
  claim if fails { identical(self, old self) }
  claim if succeeds {
    result == (id else old @next_id)
      and any purchase in @purchases { purchase.id == result and purchase.item == old item }
  }

  // If its charges were lost, they could be claimed again.
  claim every i, purchase in old @purchases {
    @purchases[i].charges == purchase.charges
      and @purchases[i].shares == purchase.shares
      and (purchase.id == id or @purchases[i] == purchase)
  }

  claim @purchases.size == (old @purchases).size + Int(succeeds and id is none)
  claim if succeeds and id is none { @purchases[@purchases.size - 1].charges.is_empty() }
  claim identical(self, Books { ..old self, purchases: @purchases, next_id: @next_id })

  if @purchases.any(other => other.id != id and is_same_name(other.item.name(), item.name())) {
    fail Refusal.name_taken
  }

  if id is some(known) {
    at = @place_of_purchase(known)
    @purchases[at] = Purchase(known, item, copy @purchases[at].charges, copy @purchases[at].shares)
    return known
  }

  added = @take_id()
  @purchases.push(Purchase(added, item))
  added
}

pub fn Books.save_grant(edit self, id: Id?, take name: Name) -> Id {
  spec is_taken = any other in old @other_grants {
    other.id != id and is_same_name(other.name, old name)
  }

  spec is_there = if id is some(known) { lists(old @other_grants, known) }
  claim succeeds == (is_there and not is_taken)
  claim if fails { identical(self, old self) }
  claim if succeeds {
    result == (id else old @next_id)
      and @other_grants.has(OtherGrant { id: result, name: old name })
  }

  claim every i, grant in old @other_grants { grant.id == id or @other_grants[i] == grant }
  claim identical(self, Books { ..old self, other_grants: @other_grants, next_id: @next_id })

  if @other_grants.any(other => other.id != id and is_same_name(other.name, name)) {
    fail Refusal.name_taken
  }

  if id is some(known) {
    @other_grants[@place_of_grant(known)].name = name
    return known
  }

  added = @take_id()
  @other_grants.push(OtherGrant { id: added, name })
  added
}

// Enters all of the timesheets, or none of them.
pub fn Books.enter_sheets(edit self, id: Id, sheets: [Timesheet]) {
  claim succeeds
    == ((any member in old @members { member.id == id }) and every sheet in sheets {
      sheet.is_possible()
        and every booking in sheet.bookings { lists(@other_grants, booking.grant) }
    })

  claim if fails { identical(self, old self) }
  claim every i, member in old @members { member.id == id or @members[i] == member }
  claim identical(self, Books { ..old self, members: @members })
  claim @members.size == (old @members).size
  claim if succeeds {
    every i, member in old @members {
      member.id != id or @members[i].is_entered_from(member, sheets)
    }
  }

  at = @place_of_member(id)
  var member = copy @members[at]
  for done, sheet in sheets {
    invariant member.is_entered_from(@members[at], sheets[..done])

    for booking in sheet.bookings { _ = @place_of_grant(booking.grant) }
    member.enter(sheet)
  }

  @members[at] = member
}

pub fn Books.set_charges(edit self, id: Id, take charges: List<Charge>) {
  spec cents = (old charges).sum(charge => charge.amount.units)
  claim succeeds
    == ((any purchase in old @purchases {
      purchase.id == id and cents <= purchase.item.price().units
    }) and every charge in old charges { lists(@other_grants, charge.grant) })

  claim if fails { identical(self, old self) }
  claim if succeeds {
    every i, purchase in old @purchases {
      @purchases[i].item == purchase.item
        and @purchases[i].shares == purchase.shares
        and @purchases[i].charges == if purchase.id == id { old charges } else { purchase.charges }
    }
  }

  claim identical(self, Books { ..old self, purchases: @purchases })

  at = @place_of_purchase(id)
  for charge in charges { _ = @place_of_grant(charge.grant) }
  @purchases[at] = Purchase(id, @purchases[at].item, charges, copy @purchases[at].shares)
}

pub fn Books.set_share(edit self, id: Id, days: Span, share: Percent?) {
  claim if fails { identical(self, old self) }
  claim every i, purchase in old @purchases { purchase.id == id or @purchases[i] == purchase }
  claim identical(self, Books { ..old self, purchases: @purchases })

  if not @periods().any(period => period.days == days) { fail Refusal.gone }
  @purchases[@place_of_purchase(id)].set_share(days, share)
}

// With no `before` this adds a charge, and with no `after` it removes one.
pub fn Books.replace_charge(edit self, id: Id, before: Charge?, after: Charge?) {
  claim if fails { identical(self, old self) }
  claim identical(self, Books { ..old self, purchases: @purchases })

  // If another charge were lost, it could be claimed again.
  claim if succeeds {
    every i, purchase in old @purchases {
      @purchases[i].item == purchase.item
        and if purchase.id == id {
          is_permutation(@purchases[i].charges + listed(before), purchase.charges + listed(after))
        } else {
          @purchases[i].charges == purchase.charges
        }
    }
  }

  @set_charges(id, replaced(@purchases[@place_of_purchase(id)].charges, before, after))
}

fn replaced(charges: [Charge], before: Charge?, after: Charge?) -> List<Charge> {
  claim if succeeds {
    is_permutation(result + listed(before), charges + listed(after))
  }

  var kept = charges.list(), at = charges.size
  if before is some(charge) {
    at = charges.find(charge) else fail Refusal.gone
    _ = kept.remove(at)
  }

  if after is some(charge) { kept.insert(at, charge) }
  kept
}

spec fn listed(charge: Charge?) -> [Charge] {
  if charge is some(one) { [one] } else { [] }
}

// Removes the member, purchase or other grant that has this id. A grant's charges go with it.
pub fn Books.remove(edit self, id: Id) {
  spec members = (old @members).filter(member => member.id != id)
  spec purchases = (old @purchases).filter(purchase => purchase.id != id)
  claim @other_grants == (old @other_grants).filter(grant => grant.id != id)
  claim @members.size == members.size and @purchases.size == purchases.size
  claim every i, member in @members {
    member.id == members[i].id
      and member.person == members[i].person
      and member.has_forgotten(members[i], id)
  }

  claim every i, purchase in @purchases {
    purchase.item == purchases[i].item
      and purchase.charges == purchases[i].charges.filter(charge => charge.grant != id)
  }

  claim @terms == old @terms and @next_id == old @next_id and @divisions == old @divisions

  @members.retain(member => member.id != id)
  @purchases.retain(purchase => purchase.id != id)
  @other_grants.retain(grant => grant.id != id)
  for edit member in @members { member.forget_grant(id) }
  prove every member in @members {
    every sheet in member.sheets {
      every booking in sheet.bookings {
        booking.grant != id and lists(old @other_grants, booking.grant)
      }
    }
  }

  for edit purchase in @purchases { purchase.forget_grant(id) }
}

fn Books.place_of_member(self, id: Id) -> Size {
  @members.find_where(member => member.id == id) else fail Refusal.gone
}

fn Books.place_of_purchase(self, id: Id) -> Size {
  @purchases.find_where(purchase => purchase.id == id) else fail Refusal.gone
}

fn Books.place_of_grant(self, id: Id) -> Size {
  @other_grants.find_where(grant => grant.id == id) else fail Refusal.gone
}
