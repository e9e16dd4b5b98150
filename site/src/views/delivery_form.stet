import icons { Icon }
import widgets/combobox { Combobox }
import ../rules/delivery { Delivery, Measure, Scheme }
import ../rules/delivery_entry { CertificateEntry, DeliveryEntry }
import ../rules/districts
import ../rules/words
import ../state/calendar
import ../state/commands
import ./form_dialog { FormDialog }

// `existing` is the delivery to correct and its id, or none for a new one.
pub view DeliveryForm(existing: (Int, Delivery)?, on.close) {
  var opened_with = existing
  var entry = if existing is some((_, given)) {
    DeliveryEntry.from(given)
  } else {
    DeliveryEntry { received: "{calendar.today}" }
  }

  var first_entry = @entry

  title = if existing is some((id, _)) {
    "Edit {words.delivery_code(id)}"
  } else {
    "Enter a delivery"
  }

  <FormDialog
    title={title}
    is_changed={@entry != @first_entry}
    save={() => commands.save_delivery(@opened_with, @entry.parse())}
    on.close={on.close()}
  >
    <div class="fields">
      <label>"Waybill" <input value={edit @entry.waybill}/></label>
      <label>"Society" <input value={edit @entry.society}/></label>
      <DistrictField name={edit @entry.district}/>
      <label>"Received" <input type="date" value={edit @entry.received}/></label>
      <label>"Bags" <input inputmode="numeric" value={edit @entry.bags}/></label>
      <label>"Net weight (kg)" <input inputmode="decimal" value={edit @entry.weight}/></label>
    </div>
    <fieldset>
      <legend>"Readings " <small>"Leave one blank if it hasn't been taken."</small></legend>
      <div class="fields">
        for at, measure in Measure.all key measure {
          <label>
            "{measure.label} ({measure.unit.trim()})"
            <input inputmode="decimal" value={edit @entry.readings[at]}/>
          </label>
        }
      </div>
    </fieldset>
    <CertificateFields entries={edit @entry.certificates}/>
  </FormDialog>
}

view DistrictField(edit name: Text) {
  <div class="labelled">
    <label for="district">"District"</label>
    <Combobox
      id="district"
      text={@name}
      options={districts.matching(@name)}
      no_options=""
      on.input={@name = value}
      on.pick={@name = value}
    >
      view row(district) { "{district}" }
    </Combobox>
  </div>
}

view CertificateFields(edit entries: List<CertificateEntry>) {
  <fieldset>
    <legend>"Certificates"</legend>
    for at in 0..@entries.size key at {
      <div class="fields certificate">
        <label>
          "Scheme"
          <select value={edit @entries[at].scheme}>
            for scheme in Scheme.all { <option value={scheme.name}>{scheme.label}</option> }
          </select>
        </label>
        <label>"Number" <input value={edit @entries[at].number}/></label>
        <label>"Valid from" <input type="date" value={edit @entries[at].valid_from}/></label>
        <label>"Valid until" <input type="date" value={edit @entries[at].valid_until}/></label>
        <button
          type="button"
          class="ghost icon"
          aria-label="Remove certificate {at + 1}"
          on.click={_ = @entries.remove(at)}
        >
          <Icon name={icons.x}/>
        </button>
      </div>
    }
    <div>
      <button type="button" class="small" on.click={@entries.push(CertificateEntry {})}>
        <Icon name={icons.plus}/>"Add a certificate"
      </button>
    </div>
  </fieldset>
}
