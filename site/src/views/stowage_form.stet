import ../rules/stowage { Stowage }
import ../state/commands
import ./form_dialog { FormDialog }

pub view StowageForm(lot: Int, stowage: Stowage, on.close) {
  var opened_with = stowage
  var entry = stowage

  <FormDialog
    title="Container and seal of Lot {lot}"
    is_changed={@entry != @opened_with}
    save={() => commands.stow(lot, @opened_with, @entry.tidied())}
    on.close={on.close()}
  >
    <p>"Either can be left blank. Sailing puts them on the issued packing list, and locks them."</p>
    <div class="fields">
      <label>"Container number" <input value={edit @entry.container}/></label>
      <label>"Seal number" <input value={edit @entry.seal}/></label>
    </div>
  </FormDialog>
}
