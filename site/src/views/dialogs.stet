// The dialog that's open. It's drawn outside the panes, which are replaced when the window narrows.
import widgets/dialog
import ../rules/holding { Place }
import ../rules/parcel { parts_of }
import ../rules/sheet { issued_sheet, sheet_of }
import ../rules/words
import ../state/calendar
import ../state/office
import ../state/replacing
import ./delivery_form { DeliveryForm }
import ./files_dialog { FilesDialog }
import ./help_dialog { HelpDialog }
import ./move_dialog { MoveDialog }
import ./packing_list { PackingList }
import ./sailing_forms { CancellationForm, SailingForm }
import ./shipment_form { ShipmentForm }
import ./stowage_form { StowageForm }

pub type Purpose =
  | move(Int, Place)
  | stow(lot: Int)
  | packing_list(Int)
  | issued_list(shipment: Int, number: Int)
  | sail(Int)
  | cancel_sailing(shipment: Int, number: Int)
  | new_delivery
  | edit_delivery(Int)
  | new_shipment
  | edit_shipment(Int)
  | files
  | help

var current: Purpose? = none

pub action open(purpose: Purpose) {
  skip if running

  if purpose is (:new_delivery | :new_shipment) and not await replacing.leave_sample() { return }
  @current = purpose
}

fn close() { @current = none }

pub view OpenDialog() {
  match @current {
    none => {}
    some(:help) => <HelpDialog on.close={close()}/>
    some(:files) => <FilesDialog on.close={close()}/>
    some(:move(id, place)) => if parts_of(office.book, id).first_where(it => it.place == place)
        is some(part) {
      <MoveDialog part={part} on.close={close()}/>
    } else {
      <Gone/>
    }
    some(:stow(id)) => if office.book.lots.get(id) is some(lot) {
      <StowageForm lot={id} stowage={lot.stowage} on.close={close()}/>
    } else {
      <Gone/>
    }
    some(:new_delivery) => <DeliveryForm existing={none} on.close={close()}/>
    some(:edit_delivery(id)) => if office.book.holdings.get(id) is some(held) {
      <DeliveryForm existing={(id, held.delivery)} on.close={close()}/>
    } else {
      <Gone/>
    }
    some(:new_shipment) => <ShipmentForm existing={none} on.close={close()}/>
    some(:edit_shipment(id)) => if office.book.shipments.get(id) is some(shipment) {
      <ShipmentForm existing={(id, shipment)} on.close={close()}/>
    } else {
      <Gone/>
    }
    some(:packing_list(id)) => if sheet_of(office.book, id, calendar.today) is some(sheet) {
      <PackingList sheet={sheet} on.close={close()}/>
    } else {
      <Gone/>
    }
    some(:issued_list(id, number)) => if office.book.issue(id, number) is some(issue) {
      <PackingList sheet={issued_sheet(issue, office.book.is_sample)} on.close={close()}/>
    } else {
      <Gone/>
    }
    some(:sail(id)) => if office.book.shipments.get(id) is some(shipment) {
      <SailingForm id={id} shipment={shipment} on.close={close()}/>
    } else {
      <Gone/>
    }
    some(:cancel_sailing(id, number)) => if office.book.issue(id, number) is some(issue) {
      <CancellationForm issue={issue} on.close={close()}/>
    } else {
      <Gone/>
    }
  }
}

// Takes the place of a dialog whose subject another tab has removed.
view Gone() {
  <dialog.Dialog aria-label="No longer there" on.close={close()}>
    <p>{words.refusal(:gone)}</p>
    <button on.click={close()}>"Close"</button>
  </dialog.Dialog>
}
