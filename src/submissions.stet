// The public submissions that fill the register.
import ./entry { closing_entry, reference_of, with_reference }
import ./scenario { Count }

const places: List<Text> = ["Ashford", "Birch Vale", "Cold Harbour", "Dunmore", "Elm Park"]
const districts: List<Text> = ["North", "South", "Central"]

pub type Texts = List<Text> where it.size > 0

pub type Submissions = made_up(count: Count) | real(Texts)

const padding = ascii_set(" \t\r")

pub type Unusable = no_submissions | control_character(line_number: Int)

// Reads a file's text, which has one submission on each line. `lines` drops a byte order mark.
pub fn Submissions.parse(file: Str) -> Submissions {
  var texts = List<Text>()
  for index, line in file.lines() {
    text = line.trim_chars(padding)
    if text.split('\t').any(part => part.has_controls()) {
      fail Unusable.control_character(index + 1)
    }

    if not looks_empty(text) { texts.push(text) }
  }

  if texts.is_empty() { fail Unusable.no_submissions }
  :real(texts)
}

// The last two are a no-break space and a byte order mark. `is_blank` would take in more.
fn looks_empty(text: Str) -> Bool {
  text.chars.all(character => character is ' ' | '\t' | '\u{a0}' | '\u{feff}')
}

pub fn Submissions.count(self) -> Count {
  match self {
    :made_up(count) => count
    :real(texts) => texts.size
  }
}

// Each has its own reference, so no two are the same.
pub fn Submissions.entry(self, index: Size) -> Text {
  require index < @count()
  claim reference_of(result) == index + 1 and result != closing_entry

  with_reference(index, match self {
    :made_up(_) => worded(index, "Keep", "in")
    :real(texts) => texts[index]
  })
}

// The same entry as a dishonest publisher alters it. A made-up one asks for the opposite.
pub fn Submissions.falsified(self, index: Size) -> Text {
  require index < @count()

  with_reference(index, match self {
    :made_up(_) => worded(index, "Move", "out of")
    :real(texts) => "{texts[index]} (amended)"
  })
}

fn worded(index: Size, verb: Str, preposition: Str) -> Text {
  place = places[index % places.size]
  district = districts[index % districts.size]
  "{verb} {place} {preposition} the {district} district"
}
