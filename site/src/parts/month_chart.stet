// Draws each month's hours as a column. Whatever doesn't fit under the hours worked sticks out
// above.
import locale
import ../rules/monthly { MonthWorking }
import ../rules/personnel
import ../rules/units { Hours }
import ../wording { hours }

table Layer  | color: Literal   | label: Str {
  elsewhere  | "other_grants"   | "Other grants"
  claimed    | "claimed"        | "Claimed"
  other_work | "other_work"     | "Other work"
  outside    | "outside_period" | "Outside the period"
  excess     | "claimed_twice"  | "Over the hours worked"
}

fn hours_in(layer: Layer, month: MonthWorking) -> Hours {
  match layer {
    :elsewhere => month.hours.other_grants + month.hours.twice
    :claimed => month.hours.claimable
    :other_work => month.hours.other_work
    :outside => month.sheet.worked() - month.hours.total()
    :excess => month.left_out
  }
}

pub view MonthChart(months: [MonthWorking]) {
  live tallest =
    max(months.map(month => month.sheet.worked() + hours_in(:excess, month)).max() else 0, 1)

  <figure>
    <ol class="months">
      for month in months key "{month.sheet.month}" {
        <MonthColumn month={month} tallest={@tallest}/>
      }
    </ol>
    <figcaption class="legend">
      <span class="worked">"Hours worked"</span>
      for layer in Layer.all {
        <span class="fate" data-fate={layer.color}>{layer.label}</span>
      }
    </figcaption>
  </figure>
}

view MonthColumn(month: MonthWorking, tallest: Hours) {
  live layers = Layer.all.filter(layer => hours_in(layer, month) > 0)
  live summary = "{wording.month(month.sheet.month)}. "
    + @layers.map(layer => "{layer.label}: {hours(hours_in(layer, month))}").join(". ")

  <li>
    <div class="column" role="img" aria-label={@summary} data-tip={@summary}>
      for layer in @layers {
        <i data-fate={layer.color} style.height="{height_of(hours_in(layer, month), tallest)}%"></i>
      }
      <b style.bottom="{height_of(month.sheet.worked(), tallest)}%"></b>
    </div>
    <small aria-hidden="true">
      {locale.month_name(month.sheet.month.month, short: true)}
      if month.sheet.month.month == 1 { " {month.sheet.month.year}" }
    </small>
  </li>
}

fn height_of(part: Hours, tallest: Hours) -> F64 { F64(part) * 100 / F64(tallest) }
