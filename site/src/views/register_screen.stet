// Every delivery in one table, to search, sort and make lots from.
import icons { Icon }
import extra/data_table { DataTable, column }
import ../rules/parcel { total_bags }
import ../rules/register { parcels_in, register_of }
import ../rules/words
import ../state/commands
import ../state/navigation
import ../state/office
import ./marks { SchemeMarks }

pub view RegisterScreen() {
  live columns = [
    column("delivery", "Delivery"),
    column("waybill", "Waybill"),
    column("district", "District", filter: true),
    column("place", "Place", filter: true),
    column("received", "Received"),
    column("bags", "Bags"),
    column("weight", "Net weight"),
    column("moisture", "Moisture %"),
    column("bean_count", "Bean count"),
    column("mouldy", "Mouldy %"),
    column("slaty", "Slaty %"),
    column("other_defects", "Other %"),
    column("certified", "Certified", has_data: false),
  ]
  live table =
    data_table.table(register_of(office.book), row => row.line, @columns, selectable: true)
  live ticked = parcels_in(office.lines, @table.selected_rows())
  live are_all_in_stock = @ticked.all(part => part.place == :stock)

  fn make_lot() {
    commands.make_lot(none, @ticked)
    @table.clear_selection()
  }

  <section class="register" aria-label="Deliveries">
    <DataTable table={@table} label="Deliveries" empty="There are no deliveries yet.">
      view buttons() {
        <button
          class="primary"
          disabled={@ticked.is_empty() or not @are_all_in_stock}
          on.click={make_lot()}
        >
          <Icon name={icons.layers}/>
          if @ticked.is_empty() {
            "Tick stock to make a lot"
          } else if @are_all_in_stock {
            "Make a lot of {words.bags(total_bags(@ticked))}"
          } else if @ticked.any(part => office.book.sailed_from(part.place) is not none) {
            "Some have sailed"
          } else {
            "Some are in a lot already"
          }
        </button>
      }
      view cell(row, field) {
        text = @table.cell_text(row, field)
        match field {
          "delivery" => <button class="link name" on.click={navigation.select_by_id(row.line)}>
            {text}
          </button>
          "weight" => "{words.kilograms(row.weight.units)}"
          "certified" => if office.lines.get(row.line) is some(line) {
            <span class="marks"><SchemeMarks parcels={line.parcels} day={line.day}/></span>
          }
          "received" => "{words.date(row.received)}"
          _ if text.is_empty() => <span class="warning">"missing"</span>
          else => "{text}"
        }
      }
    </DataTable>
  </section>
}
