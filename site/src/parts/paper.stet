// The pieces of a page that's meant to be printed and signed.
import fields
import extra/data_table { Query, column }
import ../rules/reporting { Report }
import ../wording { dates }

// The heading is in Basque and in English.
pub view Paper(basque: Str, title: Str, report: Report, children: view(), ...article) {
  (terms, period) = (report.terms, report.statement.period)

  <article class="paper light" ...>
    <header>
      <hgroup><p class="eyebrow" lang="eu">{basque}</p><h2>{title}</h2></hgroup>
      <b>{terms.cooperative}</b>
    </header>
    <dl class="particulars">
      <Particular name="Project" text={terms.project}/>
      if period.is_whole_grant() {
        <Particular name="Period" text={dates(period.days)}/>
      } else {
        <Particular name="Reporting period" text={wording.period_with_dates(period)}/>
      }
      <Particular name="Funder" text={terms.funder}/>
      <Particular name="Reference" text={terms.reference}/>
    </dl>
    children()
  </article>
}

view Particular(name: Str, text: Str) {
  if not text.is_blank() { <div><dt>{name}</dt><dd>{text}</dd></div> }
}

pub view Signatures(signers: [Text]) {
  <footer class="signatures">
    for i, signer in signers key i { <p>{signer}</p> }
    <p>"Place and date"</p>
  </footer>
}

pub type Weight = plain | part | subtotal | total
pub data FigureRow { label: Text, figures: List<Text>, weight: Weight = :plain }

// A data table is given only each row's place, since it has nothing to sort or search here.
data Place { at: Size }
Place is fields.Fields

// The first heading is for the labels, and the rest are for the figures.
pub view Figures(label: Str, headings: List<Text>, rows: List<FigureRow>) {
  live columns = List.filled_by(
    headings.size,
    at => column(
      "{at}",
      headings[at],
      numeric: at > 0,
      cell_class: if at == 0 { "wrap" } else { "figure" },
      has_data: false,
    ),
  )
  live places = List.filled_by(rows.size, at => Place { at })
  live table = data_table.table(@places, place => "{place.at}", @columns, Query {
    page_size: max(rows.size, 1),
  })

  <data_table.Table table={@table} label={label} cards={false} class="figures">
    view cell(place, field) {
      row = rows.get(place.at) else return
      at = field.to_int() else return
      <span class="weight-{row.weight.name}">
        {if at == 0 { row.label } else { row.figures[at - 1] }}
      </span>
    }
  </data_table.Table>
}
