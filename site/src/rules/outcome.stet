// What became of an entered cost: the part that's claimed, and the cause of every cent that isn't.
import json { Json }
import ./units { Euros }

// `is_cut` marks the causes that take away something which this project did use, or may have.
pub table Cause  | label: Str                    | is_cut: Bool {
  claimed_twice  | "Would be claimed twice"      | true
  over_ceiling   | "Above the hourly ceiling"    | true
  over_limit     | "Over a category limit"       | true
  no_hours       | "No hours entered"            | true
  other_grants   | "Charged to other grants"     | false
  other_work     | "Not used on this project"    | false
  other_period   | "In another reporting period" | false
  outside_period | "Outside the grant period"    | false
  rounding       | "Rounded down"                | false
}

pub type Outcome {
  pub readonly entered: Euros,
  pub readonly claimed: Euros,
  pub readonly claimed_twice: Euros,
  pub readonly over_ceiling: Euros,
  pub readonly over_limit: Euros,
  pub readonly no_hours: Euros,
  pub readonly other_grants: Euros,
  pub readonly other_work: Euros,
  pub readonly other_period: Euros,
  pub readonly outside_period: Euros,
  pub readonly rounding: Euros,
}
  // These are tested when a submitted statement is read, which needs them to name each field.
  claim @claimed
      + @claimed_twice
      + @over_ceiling
      + @over_limit
      + @no_hours
      + @other_grants
      + @other_work
      + @other_period
      + @outside_period
      + @rounding
    == @entered
  claim @claimed >= 0 and @claimed_twice >= 0 and @over_ceiling >= 0 and @over_limit >= 0
  claim @no_hours >= 0 and @other_grants >= 0 and @other_work >= 0
  claim @other_period >= 0 and @outside_period >= 0 and @rounding >= 0

pub Outcome is Json

pub fn Outcome.new(
  entered: Euros = 0,
  claimed: Euros = 0,
  claimed_twice: Euros = 0,
  over_ceiling: Euros = 0,
  over_limit: Euros = 0,
  no_hours: Euros = 0,
  other_grants: Euros = 0,
  other_work: Euros = 0,
  other_period: Euros = 0,
  outside_period: Euros = 0,
  rounding: Euros = 0,
) -> Outcome {
  spec parts = [
    claimed,
    claimed_twice,
    over_ceiling,
    over_limit,
    no_hours,
    other_grants,
    other_work,
    other_period,
    outside_period,
    rounding,
  ]
  proved require parts.sum() == entered and parts.all(part => part >= 0)

  Outcome {
    entered,
    claimed,
    claimed_twice,
    over_ceiling,
    over_limit,
    no_hours,
    other_grants,
    other_work,
    other_period,
    outside_period,
    rounding,
  }
}

pub fn Outcome.amount_for(self, cause: Cause) -> Euros {
  match cause {
    :claimed_twice => @claimed_twice
    :over_ceiling => @over_ceiling
    :over_limit => @over_limit
    :no_hours => @no_hours
    :other_grants => @other_grants
    :other_work => @other_work
    :other_period => @other_period
    :outside_period => @outside_period
    :rounding => @rounding
  }
}

// This adds up the causes. It isn't the entered cost less the claim, which would balance whatever
// had gone astray.
pub fn Outcome.disallowed(self) -> Euros {
  @claimed_twice
    + @over_ceiling
    + @over_limit
    + @no_hours
    + @other_grants
    + @other_work
    + @other_period
    + @outside_period
    + @rounding
}

pub fn Outcome.plus(self, other: Outcome) -> Outcome {
  claim result.entered == @entered + other.entered and result.claimed == @claimed + other.claimed
  claim every cause: Cause {
    result.amount_for(cause) == @amount_for(cause) + other.amount_for(cause)
  }

  Outcome {
    entered: @entered + other.entered,
    claimed: @claimed + other.claimed,
    claimed_twice: @claimed_twice + other.claimed_twice,
    over_ceiling: @over_ceiling + other.over_ceiling,
    over_limit: @over_limit + other.over_limit,
    no_hours: @no_hours + other.no_hours,
    other_grants: @other_grants + other.other_grants,
    other_work: @other_work + other.other_work,
    other_period: @other_period + other.other_period,
    outside_period: @outside_period + other.outside_period,
    rounding: @rounding + other.rounding,
  }
}

pub fn total(outcomes: [Outcome]) -> Outcome {
  claim result.entered == outcomes.sum(outcome => outcome.entered)
  claim result.claimed == outcomes.sum(outcome => outcome.claimed)
  claim every cause: Cause {
    result.amount_for(cause) == outcomes.sum(outcome => outcome.amount_for(cause))
  }

  var sum = Outcome()
  for outcome in outcomes { sum = sum.plus(outcome) }
  sum
}

// Lowers the claim, and puts the difference down to a category's limit.
pub fn Outcome.limited_to(self, kept: Euros) -> Outcome {
  require 0 <= kept <= @claimed
  claim result.claimed == kept and result.is_cut_from(self)

  Outcome { ..self, claimed: kept, over_limit: @over_limit + @claimed - kept }
}

// A limit moves money from the claim to its own cause, and changes nothing else.
pub spec fn Outcome.is_cut_from(self, before: Outcome) -> Bool {
  @entered == before.entered and @claimed <= before.claimed and every cause: Cause {
    cause == :over_limit or @amount_for(cause) == before.amount_for(cause)
  }
}

pub type Fate = claimed | disallowed(Cause)

pub fn Outcome.part(self, fate: Fate) -> Euros {
  match fate {
    :claimed => @claimed
    :disallowed(cause) => @amount_for(cause)
  }
}

// Returns the parts that aren't zero, beginning with the claim.
pub fn Outcome.parts(self) -> List<(Fate, Euros)> {
  var fates: List<Fate> = [:claimed]
  for cause in Cause.all { fates.push(:disallowed(cause)) }
  fates.map(fate => (fate, @part(fate))).filter(((_, amount)) => amount > 0)
}
