import ../rules/stowage { Stowage }
import ../rules/words
import ../state/commands
import ./form_dialog { FormDialog }

pub view StowageForm(lot: Int, stowage: Stowage, on.close) {
  var opened_with = stowage
  var entry = stowage
  var problem: Text? = none

  fn save() {
    commands.stow(lot, @opened_with, @entry.tidied()) catch refusal {
      @problem = words.refusal(refusal)
      return
    }

    on.close()
  }

  <FormDialog
    title="Container and seal of Lot {lot}"
    problem={@problem}
    is_changed={@entry != @opened_with}
    on.save={save()}
    on.close={on.close()}
  >
    <p>"Either can be left blank. Sailing puts them on the issued packing list, and locks them."</p>
    <div class="fields">
      <label>"Container number" <input value={edit @entry.container}/></label>
      <label>"Seal number" <input value={edit @entry.seal}/></label>
    </div>
  </FormDialog>
}
