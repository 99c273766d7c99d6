// Made-up public submissions, to fill the register.

const places: List<Text> = ["Ashford", "Birch Vale", "Cold Harbour", "Dunmore", "Elm Park"]
const districts: List<Text> = ["North", "South", "Central"]

// Each has its own reference, so no two are the same.
pub fn submission(index: Size) -> Text {
  place = places[index % places.size]
  district = districts[index % districts.size]
  "S{index + 1}: Keep {place} in the {district} district"
}
