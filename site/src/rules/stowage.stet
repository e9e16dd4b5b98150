// The numbers of the container that a lot is loaded into, and of its seal.
import unicode
import ./holding { Place }
import ./spelling { looks_blank }

// Both are free text, and a blank one is empty.
pub data Stowage { container: Text = "", seal: Text = "" }

// The numbers that a packing list has for its lots, by each lot's own number.
pub type StowageByLot = Map<Int, Stowage>

pub fn stowage_at(listed: StowageByLot, place: Place) -> Stowage {
  if place is :lot(lot) and listed.get(lot) is some(found) { found } else { Stowage {} }
}

pub fn Stowage.tidied(self) -> Stowage {
  Stowage { container: tidy(@container), seal: tidy(@seal) }
}

fn tidy(text: Str) -> Text {
  if looks_blank(text) { "" } else { unicode.trim(text) }
}

test tidy {
  " MSKU1234565 "         => "MSKU1234565"
  "\u{a0}msku 123456-5\t" => "msku 123456-5"
  "004821"                => "004821"
  "   "                   => ""
  " \u{200b}"             => ""
}
