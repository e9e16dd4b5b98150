// The packing list's Lots table, by which a buyer checks each container.
import fields
import ./holding { Place }
import ./parcel { Parcel, amount_in, total_bags, total_weight }
import ./stowage { Stowage, StowageByLot, stowage_at }

// `weight` is in tenths of a kilogram.
pub data LotLine { lot: Place, container: Text, seal: Text, bags: Int = 0, weight: Int = 0 }

pub LotLine is fields.Fields

spec fn adds_up_its_rows(line: LotLine, cargo: [Parcel]) -> Bool {
  line.bags == cargo.sum(part => if part.place == line.lot { Int(part.bags) } else { 0 })
    and line.weight == cargo.sum(part => if part.place == line.lot { Int(part.weight) } else { 0 })
}

pub fn lot_lines(cargo: [Parcel], stowage: StowageByLot) -> List<LotLine> {
  claim every line in result {
    adds_up_its_rows(line, cargo)
      and Stowage { container: line.container, seal: line.seal } == stowage_at(stowage, line.lot)
  }

  // No bag is left out or counted twice.
  claim result.sum(line => line.bags) == total_bags(cargo)
  claim result.sum(line => line.weight) == total_weight(cargo)

  // Each lot with bags has one line, and the lowest number comes first.
  claim every place: Place {
    result.count(line => line.lot == place)
      == if cargo.any(part => part.place == place) { 1 } else { 0 }
  }

  claim every at in 1..result.size { number_of(result[at - 1].lot) <= number_of(result[at].lot) }

  var lines = Map<Place, LotLine>()
  for at, part in cargo {
    invariant every place, kept in lines {
      kept.lot == place
        and adds_up_its_rows(kept, cargo[..at])
        and Stowage { container: kept.container, seal: kept.seal } == stowage_at(stowage, place)
    }

    invariant every place: Place {
      lines.has(place) == cargo[..at].any(done => done.place == place)
    }

    invariant every place: Place {
      lines.values().count(kept => kept.lot == place) == if lines.has(place) { 1 } else { 0 }
    }

    invariant lines.values().sum(kept => kept.bags) == amount_in(cargo[..at], :bags)
    invariant lines.values().sum(kept => kept.weight) == amount_in(cargo[..at], :weight)

    Stowage { container, seal } = stowage_at(stowage, part.place)
    edit line = lines.get_or_insert(part.place, LotLine { lot: part.place, container, seal })
    line.bags += part.bags
    line.weight += part.weight
  }

  lines.values().sorted_by(line => number_of(line.lot))
}

// Only a cancelled list that was edited by hand can have a row from stock, which goes first.
fn number_of(place: Place) -> Int {
  if place is :lot(number) { number } else { 0 }
}
