// Made-up public submissions, to fill the register.
import ./checkpoint { Checkpoint }

const places: List<Text> = ["Ashford", "Birch Vale", "Cold Harbour", "Dunmore", "Elm Park"]
const districts: List<Text> = ["North", "South", "Central"]

// Each has its own reference, so no two are the same.
pub fn submission(index: Size) -> Text { worded(index, "Keep", "in") }

// It has the submissions as they were made, in order, with none changed or skipped.
pub spec fn is_true(checkpoint: Checkpoint) -> Bool {
  every index, entry in checkpoint.entries() { entry == submission(index) }
}

// The same submission, made to ask for the opposite.
pub fn falsified(index: Size) -> Text { worded(index, "Move", "out of") }

fn worded(index: Size, verb: Str, preposition: Str) -> Text {
  place = places[index % places.size]
  district = districts[index % districts.size]
  "S{index + 1}: {verb} {place} {preposition} the {district} district"
}
