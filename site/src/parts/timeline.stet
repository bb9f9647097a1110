// Stretches of days, drawn one under another on the same scale.
import time
import ../rules/spans { Span }
import ../wording { dates }

// Returns the whole calendar years that cover every span.
pub fn scale_for(grant: Span, others: [Span]) -> Span {
  first = min(grant.first.year, others.map(span => span.first.year).min() else 9999)
  last = max(grant.last.year, others.map(span => span.last.year).max() else 0)
  Span {
    first: time.Date { year: first, month: 1, day: 1 },
    last: time.Date { year: last, month: 12, day: 31 },
  }
}

pub view Timeline(scale: Span, children: view()) {
  live step = (scale.last.year - scale.first.year) / 8 + 1

  <ul class="timeline">
    children()
    <li class="years" aria-hidden="true">
      <div class="track">
        for year in scale.first.year..=scale.last.year by @step {
          <small style.left="{offset(time.Date { year, month: 1, day: 1 }, scale)}%">
            "{year}"
          </small>
        }
      </div>
    </li>
  </ul>
}

// The period is shaded behind every row.
pub view TimelineRow(
  label: Str,
  span: Span,
  color: Literal,
  scale: Span,
  period_days: Span,
  children: view(),
) {
  <li>
    <div><b>{label}</b><small>{dates(span)}</small></div>
    <div class="track" aria-hidden="true">
      <i
        class="period"
        style.left="{offset(period_days.first, scale)}%"
        style.width="{width(period_days, scale)}%"
      ></i>
      <i
        class="span"
        data-fate={color}
        style.left="{offset(span.first, scale)}%"
        style.width="{width(span, scale)}%"
      ></i>
    </div>
    <div class="row">children()</div>
  </li>
}

fn offset(day: time.Date, scale: Span) -> F64 {
  F64(time.days_between(scale.first, day)) * 100 / F64(scale.days())
}

fn width(span: Span, scale: Span) -> F64 { F64(span.days()) * 100 / F64(scale.days()) }
