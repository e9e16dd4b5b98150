// The cocoa districts that the page offers. A clerk can type any other, which then has no region.
import text_search
import ./spelling { key_of }

pub table Region | label: Str {
  ashanti        | "Ashanti"
  brong_ahafo    | "Brong Ahafo"
  central        | "Central"
  eastern        | "Eastern"
  volta          | "Volta"
  western_north  | "Western North"
  western_south  | "Western South"
}

fn Region.districts(self) -> List<Text> {
  match self {
    :ashanti => [
      "Agona", "Antoakrom", "Bekwai", "Juaso", "Mankranso", "New Edubiase", "Nkawie", "Nyinahin",
      "Obuasi", "Offinso", "Tepa",
    ]
    :brong_ahafo => ["Asumura", "Dormaa", "Goaso", "Hwidiem", "Kasapin", "Sankore", "Sunyani"]
    :central => ["Agona Swedru", "Assin Fosu", "Breman Asikuma", "Cape Coast", "Twifo Praso"]
    :eastern => ["Akim Oda", "Asamankese", "Kade", "Kibi", "Nkawkaw", "Suhum", "Tafo"]
    :volta => ["Hohoe", "Jasikan"]
    :western_north => [
      "Akontombra", "Bodi", "Debiso", "Essam", "Juaboso", "Sefwi Bekwai", "Sefwi Wiawso",
    ]
    :western_south => [
      "Asankragwa", "Dunkwa", "Manso Amenfi", "Samreboi", "Tarkwa", "Wassa Akropong",
    ]
  }
}

const regions: Map<Text, Region> = Map.of(
  Region.all.flat_map(region => region.districts().map(name => (name, region))),
  pair => pair,
)

const known: List<Text> = regions.keys().sorted()

pub fn matching(typed: Str) -> List<Text> {
  known.filter(name => text_search.contains(name, typed.trim()))
}

pub fn region_of(district: Str) -> Region? { regions.get(district) }

// Gives a name one spelling, so that "sefwi  wiawso" and "SEFWI WIAWSO" are the same district.
pub fn respell(typed: Str) -> Text {
  key_of(typed).words().list().map(word => capitalize(word)).join(" ")
}

fn capitalize(word: Str) -> Text {
  initial = word.first_bytes(1)
  "{initial.upper_ascii()}{word[initial.size..]}"
}

expect respell(" sefwi  WIAWSO ") == "Sefwi Wiawso"
expect known.all(name => respell(name) == name)

test "each listed district is in its own region, and no other name is in any" {
  for region in Region.all {
    expect region.districts().all(name => region_of(name) == region)
  }

  expect regions.size == Region.all.sum(region => region.districts().size)
  expect region_of("Bekwai") == some(:ashanti) and region_of("Sefwi Bekwai") == some(:western_north)
  expect region_of("Sefwi") is none and region_of("") is none
}
