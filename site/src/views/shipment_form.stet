import widgets/combobox { MultiSelect, Option }
import ../rules/contract { Limit, Shipment }
import ../rules/delivery { Scheme }
import ../rules/districts
import ../rules/shipment_entry { ShipmentEntry }
import ../rules/spelling { looks_blank }
import ../state/commands
import ./form_dialog { FormDialog }

// `existing` is the shipment to amend and its id, or none for a new one.
pub view ShipmentForm(existing: (Int, Shipment)?, on.close) {
  var opened_with = existing
  var entry = if existing is some((_, given)) {
    ShipmentEntry.from(given)
  } else {
    ShipmentEntry {}
  }

  var first_entry = @entry
  var district_search = ""

  title = if existing is some((id, _)) { "Edit S-{id} and its contract" } else { "Open a shipment" }

  <FormDialog
    title={title}
    is_changed={@entry != @first_entry or not @district_search.is_empty()}
    save={() => commands.save_shipment(@opened_with, @entry.parse())}
    on.close={on.close()}
  >
    <div class="fields">
      <label>"Buyer" <input value={edit @entry.buyer}/></label>
      <label>"Contract number" <input value={edit @entry.reference}/></label>
      <label>"Destination" <input value={edit @entry.destination}/></label>
      <label>"Shipping date" <input type="date" value={edit @entry.ships_on}/></label>
      <label>"Bags ordered" <input inputmode="numeric" value={edit @entry.bags}/></label>
    </div>
    <fieldset>
      <legend>
        "Upper limits " <small>"Leave one blank if the contract doesn't set it."</small>
      </legend>
      <div class="fields">
        for at, limit in Limit.all key limit {
          <label>
            "{limit.label} ({limit.measure.unit.trim()})"
            <input inputmode="decimal" value={edit @entry.limits[at]}/>
          </label>
        }
      </div>
    </fieldset>
    <fieldset>
      <legend>"Required of every bag"</legend>
      <div class="row">
        for at, scheme in Scheme.all key scheme {
          <label><input type="checkbox" checked={edit @entry.requires[at]}/>{scheme.label}</label>
        }
      </div>
      <DistrictsField names={edit @entry.districts} search={edit @district_search}/>
    </fieldset>
  </FormDialog>
}

view DistrictsField(edit names: List<Text>, edit search: Text) {
  <div class="labelled">
    <label for="districts">"Allowed districts"</label>
    <MultiSelect
      id="districts"
      chosen={as_options(@names)}
      options={offered(@search, @names)}
      allows_custom={true}
      no_options=""
      on.search={@search = value}
      on.change={@names = names_of(value)}
    />
    <small class="muted">"With none chosen, any district will do."</small>
  </div>
}

// Enter picks the list's first option, so until something is typed, that's one that adds nothing.
fn offered(search: Str, chosen: [Text]) -> List<Option> {
  matches = as_options(districts.matching(search))
  if not looks_blank(search) { return matches }
  label = if chosen.is_empty() { "Any district" } else { "No other district" }
  [Option { value: "", label }] + matches
}

fn as_options(names: [Text]) -> List<Option> {
  names.map(name => Option { value: name, label: name })
}

fn names_of(options: [Option]) -> List<Text> {
  var names = List<Text>()
  for option in options {
    name = districts.respell(option.value)
    if not (name.is_empty() or names.has(name)) { names.push(name) }
  }

  names
}
