// The grant, and the terms that its funder sets.
import json { Json }
import time
import ./names { Name }
import ./spans { Day, Span }
import ./units { Amount, Percent }

pub table Category | label: Str {
  personnel        | "Personnel"
  equipment        | "Equipment"
  materials        | "Materials"
  travel           | "Travel"
  subcontracting   | "Subcontracting"
}

// A category may have either limit, or both. The share is of the personnel costs that are claimed.
pub data Limit { budget: Amount? = none, share_of_personnel: Percent? = none }

pub data Terms {
  cooperative: Name,
  project: Name,
  funder: Text = "",
  reference: Text = "",
  first_day: Day,
  last_day: Day,
  funding_rate: Percent,
  hourly_ceiling: Amount? = none,
  personnel_budget: Amount? = none,
  equipment: Limit = Limit {},
  materials: Limit = Limit {},
  travel: Limit = Limit {},
  subcontracting: Limit = Limit {},
} where first_day <= last_day, "The grant period can't end before it begins."

pub Terms is Json

// The whole grant's days, however it's divided into reporting periods.
pub fn Terms.grant(self) -> Span {
  claim every date: time.Date {
    result.has(date.day_number()) == (@first_day <= date <= @last_day)
  }

  Span { first: @first_day, last: @last_day }
}

pub fn Terms.limit_for(self, category: Category) -> Limit {
  claim result
    == [Limit { budget: @personnel_budget }, @equipment, @materials, @travel, @subcontracting][Int(
      category
    )]

  match category {
    :personnel => Limit { budget: @personnel_budget }
    :equipment => @equipment
    :materials => @materials
    :travel => @travel
    :subcontracting => @subcontracting
  }
}
