// The limits that keep the search for swaps quick, however large the shipment and the stock.
import ./parcel { ParcelKey }
import ./review { Fault, Spoiler }
import ./situation { Situation }

// A longer plan would be slow to find and too long to read. The next one goes on from its end.
pub const most_swaps = 20

// Finding a spoiler's swaps takes a look at each parcel in stock, and saying what they'd do takes
// one at each aboard. This many looks take about a second.
const most_looks = 250_000

// The spoilers to find swaps for, which is all of them unless that would take too many looks. Then
// each set of faults takes its turn, since the stock may be able to help with only one of them.
pub fn shortlist(now: Situation, blamed: [Spoiler]) -> List<Spoiler> {
  spec looks_each = now.cargo.size + now.stock.size
  claim if blamed.size * looks_each <= most_looks { result == blamed }
  claim result.size <= 1 or result.size * looks_each <= most_looks

  if blamed.size * (now.cargo.size + now.stock.size) <= most_looks { return blamed }
  var counts = Map<List<Fault>, Int>(), turns = List<(Int, Spoiler)>()
  for spoiler in blamed {
    edit count = counts.get_or_insert(spoiler.faults, 0)
    count += 1
    turns.push((count, spoiler))
  }

  turns.sort_by(pair => pair.0)
  turns.truncate(max(1, most_looks / (now.cargo.size + now.stock.size)))
  turns.map(pair => pair.1)
}

// Once a plan has tried this many parcels of stock in vain, it gives no spoiler a second try.
const most_vain_tries = 100_000

// How many of a plan's searches have found no swap, and which spoilers those were for.
pub type Misses { searches: Int, parcels: Set<ParcelKey> }

pub fn Misses.new() -> Misses { Misses { searches: 0, parcels: Set() } }

pub fn Misses.record(edit self, spoiler: Spoiler) {
  @searches += 1
  @parcels.add(spoiler.parcel.key())
}

// Each search tries every parcel in stock.
pub fn Misses.rules_out(self, now: Situation, spoiler: Spoiler) -> Bool {
  @searches * now.stock.size > most_vain_tries and @parcels.has(spoiler.parcel.key())
}
