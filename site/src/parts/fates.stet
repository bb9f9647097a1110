// The colors and words for what became of a cost.
import ../rules/outcome { Cause }

pub view CauseLabel(cause: Cause) {
  <span class="fate" data-fate={cause.name}>{cause.label}</span>
}
