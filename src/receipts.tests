import ./helpers { listing }

// Every submission says the same, so only the references tell them apart.
fn receipts_for(count: Size) -> Receipts {
  Receipts(listing(List.filled_by(count, index => "S{index + 1}: a")))
}

// The initial of each status, for three receipts.
fn judged(entries: List<Text>) -> Text {
  receipts_for(3).judge(listing(entries)).map(status => "{status.name[..1]}").join("")
}

test judged {
  []                           => "www"
  ["S1: a"]                    => "cww"
  ["S1: a", "S3: a"]           => "cbc"
  ["S1: a", "S2: a (amended)"] => "cbw"
  ["S1: a", "Register closed"] => "cbb"
  ["S3: a", "S2: a", "S1: a"]  => "ccc"
  ["S2: b", "S2: a"]           => "bcw"
  ["Register closed", "S2: a"] => "bcb"
  ["S10: a"]                   => "bbb"
  ["S1: Register closed"]      => "bww"
  ["S1: S3: a"]                => "bww"
}

// An entry as its parts, so that the model needn't read any text.
type Reference = Int where 1 <= it <= 12
type Drawn = kept(Reference) | amended(Reference) | closing

fn written(drawn: Drawn) -> Text {
  match drawn {
    :kept(reference) => "S{reference}: a"
    :amended(reference) => "S{reference}: a (amended)"
    :closing => "Register closed"
  }
}

fn tells_against(drawn: Drawn, receipt: Reference) -> Bool {
  match drawn {
    :kept(reference) | :amended(reference) => reference == receipt or reference > receipt
    :closing => true
  }
}

fn model_status(register: [Drawn], receipt: Reference) -> Status {
  if register.has(:kept(receipt)) { return :confirmed }
  if register.any(drawn => tells_against(drawn, receipt)) { :broken } else { :waiting }
}

test "statuses match a plain model, for entries in any order" (register: List<Drawn>) {
  expect receipts_for(11).judge(listing(register.map(drawn => written(drawn))))
    == List.filled_by(11, index => model_status(register, index + 1))
}

test "a breach names the first broken receipt, and the first entry that breaks it" (
  register: List<Drawn>,
) {
  breach = receipts_for(11).find_breach(listing(register.map(drawn => written(drawn))))
  for receipt in 1..=11 {
    if model_status(register, receipt) is :broken {
      expect breach?.receipt == "S{receipt}: a"
      expect breach?.index == register.find_where(drawn => tells_against(drawn, receipt))
      return
    }
  }

  expect breach is none
}

test "entries that are out of order break nothing, though a part of them may" {
  expect receipts_for(3).find_breach(listing(["S2: a", "S1: a"])) is none
  expect receipts_for(3).find_breach(listing(["S2: a"]))?.receipt == "S1: a"
}
