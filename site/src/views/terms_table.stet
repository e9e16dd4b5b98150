// A contract's terms, each beside what the cargo comes to.
import extra/data_table { column }
import ../rules/blend { Verdict, combined }
import ../rules/contract { Limit, Shipment }
import ../rules/delivery { Figure }
import ../rules/findings { findings_of }
import ../rules/parcel { Parcel }
import ../rules/review { terms_of }

pub view TermsTable(shipment: Shipment, cargo: List<Parcel>) {
  live columns = [
    column("term", "Term", sortable: false),
    column("wanted", "Contract", sortable: false, cell_class: "wrap"),
    column("found", "Shipment", sortable: false, cell_class: "wrap"),
    column("spread", "Deliveries", cell_class: "wide-only", has_data: false),
    column("verdict", "Verdict", sortable: false, cell_class: "card-top"),
  ]
  live terms = terms_of(shipment.contract)
  live table = data_table.table(findings_of(shipment, cargo), row => row.term, @columns)

  <section>
    <h3>
      "Contract {shipment.reference}"
      <small class="key">"● a delivery, ▲ the shipment, │ the limit"</small>
    </h3>
    <data_table.Table table={@table} label="Contract terms" class="terms">
      view cell(row, field) {
        match field {
          "term" => <span class="term">
            <b>{row.term}</b><small class="muted">{row.rule}</small>
          </span>
          "wanted" => <span class="wanted">{row.wanted}</span>
          "found" => <span class="found">{row.found}</span>
          "verdict" => <VerdictBadge verdict={row.verdict}/>
          else => if @terms.get(row.position) is some(:limit(limit, most)) {
            <Spread cargo={cargo} limit={limit} most={most}/>
          }
        }
      }
    </data_table.Table>
  </section>
}

view VerdictBadge(verdict: Verdict) {
  match verdict {
    :met => <span class="badge success">"Pass"</span>
    :broken => <span class="badge danger">"Fail"</span>
    :unknown => <span class="badge warning">"Unknown"</span>
  }
}

// Plots the readings on a line from 0 to 120, with the limit at 60 and the farthest 54 from it.
view Spread(cargo: [Parcel], limit: Limit, most: Figure) {
  offsets = cargo
    .filter_map(part => part.delivery.readings.get(limit.measure))
    .map(figure => (figure.units - most.units) * 10)
  reach = max(1, offsets.map(offset => offset.abs()).max() else 0)

  <svg
    class="spread"
    data-limit={limit.name}
    viewBox="0 0 120 24"
    width="120"
    height="24"
    aria-hidden="true"
  >
    <rect class="within" x="0" y="7" width="60" height="6"/>
    <rect class="beyond" x="60" y="7" width="60" height="6"/>
    <line x1="60" x2="60" y1="1" y2="19"/>
    for at, offset in offsets key at {
      <circle cx={60 + offset * 54 / reach} cy="10" r="3.5" class.above={offset > 0}/>
    }
    if combined(cargo, limit) is some(figure) {
      <path d="M{60 + (figure.units - most.units * 10) * 54 / reach} 16l4 7h-8z"/>
    }
  </svg>
}
