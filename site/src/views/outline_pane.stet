// The outline. Its columns line up, so the eye can follow a claim up from the bags to where it's
// lost.
import icons { Icon }
import extra/tree_view
import extra/tree_view/movable
import extra/viewers/trees
import widgets/toasts
import ../rules/blend { combined }
import ../rules/claims
import ../rules/outline { Line, tally, unsailed }
import ../rules/parcel { total_bags }
import ../rules/regrouping { Regrouping, drop_into }
import ../state/commands
import ../state/navigation
import ../state/office
import ./marks { GradeMark, OriginMark, SchemeMarks, StatusBadge }

pub view OutlinePane() {
  live content =
    trees.from_records(unsailed(office.lines), line => item_of(line), line => line.parent?.id())
  live tree = tree_view.tree(
    @content,
    selected: navigation.selected.node.id(),
    selects_branches: true,
    on.select: navigation.select_by_id(value),
  )

  <section class="outline" aria-label="Outline">
    <div class="line headings" aria-hidden="true">
      <span class="name">"Shipment, lot and delivery"</span>
      <span class="bags">"Bags"</span>
      <span class="moisture">"Moisture"</span>
      <span class="origin">"Origin"</span>
      <span class="grade">"Grade"</span>
      <span class="schemes">"Certified"</span>
    </div>
    <movable.Movable
      tree={@tree}
      label="Shipments, lots and deliveries"
      class="lines"
      on.move={drop(value)}
    >
      view text(row) {
        if office.lines.get(row.id) is some(line) { <OutlineLine line={line}/> }
      }
    </movable.Movable>
    <p class="legend">
      <span><span class="mark fairtrade">"FT"</span>"every bag qualifies"</span>
      <span><s class="mark">"FT"</s>"lost in the mix"</span>
      <span class="tally">{tally(office.book, office.lines)}</span>
    </p>
  </section>
}

fn drop(move: movable.Move) {
  if meaning_of(move) is some(step) {
    commands.regroup(step)
  } else {
    toasts.show("Drop a delivery into another lot, or a lot into another shipment.")
  }
}

fn meaning_of(move: movable.Move) -> Regrouping? {
  drop_into(try office.lines.get(move.id), try office.lines.get(try move.parent))
}

fn item_of(line: Line) -> trees.Item {
  trees.Item {
    id: line.node.id(),
    label: line.title,
    is_branch: line.node is not :parcel(_, _),
    starts_open: true,
  }
}

view OutlineLine(line: Line) {
  is_parcel = line.node is :parcel(_, _)
  is_blamed = is_parcel and not line.blamed.is_empty()

  <span
    class="line"
    class.top={line.parent is none}
    class.blamed={is_blamed}
    data-line={line.node.id()}
  >
    <span class="name">
      match line.node {
        :shipment(_) => <Icon name={icons.ship}/>
        :waiting => <Icon name={icons.hourglass}/>
        :lot(_) => <Icon name={icons.layers}/>
        :stock => <Icon name={icons.warehouse}/>
        :parcel(_, _) => {}
      }
      <span class="title">{line.title}</span>
      if is_blamed {
        <Icon name={icons.triangle_alert}/>
        <span class="sr-only">"spoils its contract"</span>
      }
      if line.status is some(status) { <StatusBadge status={status}/> }
    </span>
    <span class="bags">{total_bags(line.parcels).with_commas()}</span>
    // Stock and the waiting lots aren't sold as one, so nothing is claimed for them.
    if line.node is :stock | :waiting or line.parcels.is_empty() { return }
    <span class="moisture">
      if combined(line.parcels, :moisture) is some(figure) {
        "{figure}%"
      } else {
        <span class="warning">"missing"</span>
      }
    </span>
    <span class="origin"><OriginMark parcels={line.parcels} day={line.day}/></span>
    <span class="grade"><GradeMark parcels={line.parcels} day={line.day}/></span>
    <span class="schemes"><SchemeMarks parcels={line.parcels} day={line.day}/></span>
  </span>
}
