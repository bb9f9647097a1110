// The colors and words for what became of a cost.
import ../rules/outcome { Cause, Fate }

// The style sheet has a color for each of these names.
pub fn color_of(fate: Fate) -> Text {
  if fate is :disallowed(cause) { cause.name } else { "claimed" }
}

pub fn label_of(fate: Fate) -> Text {
  if fate is :disallowed(cause) { cause.label } else { "Claimed" }
}

pub view CauseLabel(cause: Cause) {
  <span class="fate" data-fate={cause.name}>{cause.label}</span>
}
