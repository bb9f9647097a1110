// The colors and words for what became of a cost.
import ../rules/outcome { Cause, Fate, Outcome }
import ../wording { euros }

// The style sheet has a color for each of these names.
pub fn color_of(fate: Fate) -> Text {
  if fate is :disallowed(cause) { cause.name } else { "claimed" }
}

pub fn label_of(fate: Fate) -> Text {
  if fate is :disallowed(cause) { cause.label } else { "Claimed" }
}

pub view CauseLabel(cause: Cause) {
  <span class="fate" data-fate={cause.name}>{cause.label}</span>
}

pub view FateBar(outcome: Outcome) {
  live parts = outcome.parts()
  live summary = @parts.map(((fate, amount)) => "{label_of(fate)}: {euros(amount)}")

  <div class="bar" role="img" aria-label={@summary.join("; ")}>
    for i, (fate, amount) in @parts key i {
      <i data-fate={color_of(fate)} data-tip={@summary[i]} style.flex-grow={amount.units}></i>
    }
  </div>
}
