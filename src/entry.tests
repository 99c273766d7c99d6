test reference_of {
  "S1: Keep Elm Park whole"    => 1
  "S10: Keep Elm Park whole"   => 10
  "S2: S9: Move the line east" => 2
  "S3: Register closed"        => 3
  "Register closed"            => none
}

test excerpt {
  "S2: Keep Elm Park whole", none => "S2: Keep Elm Park whole"
  "S2: Keep Elm Park whole", 12   => "S2: Keep Elm Par..."
  "S2: Keep Elm Park whole", 5    => "S2: Keep ..."
  "S3: Keep Ashford", 12          => "S3: Keep Ashford"
  "S4: Keep Ashford!", 12         => "S4: Keep Ashford..."
  "S10000: No", 1                 => "S10000: N..."
  "S5: S9: Keep it", 2            => "S5: S9..."
  "S1: Dŷ 🙏🙏", 4                => "S1: Dŷ 🙏..."
  "S1: Dŷ 🙏🙏", 5                => "S1: Dŷ 🙏🙏"
  "S1: Dy\u{302} Croes", 2        => "S1: Dy..."
  "S6: Register closed", 1        => "S6: R..."
  "Register closed", 1            => "Register closed"
}

test "an excerpt has the whole reference, and then whole characters" (index: u32, text: Text) {
  entry = with_reference(index, text)
  characters = text.char_list()
  var opening = "S{Int(index) + 1}: "
  for at, character in characters {
    opening.push_char(character)
    expect excerpt(entry, at + 1) == if at + 1 < characters.size { "{opening}..." } else { entry }
  }

  expect excerpt(entry, Int.max_value()) == entry
}

test excerpt_pair {
  "S1: Keep it", "S1: Keep out", none   => ("S1: Keep it", "S1: Keep out")
  "S1: Keep it", "S1: Keep out", 5      => ("S1: Keep it", "S1: Keep out")
  "S1: Keep it", "S1: Keep out", 6      => ("S1: Keep i...", "S1: Keep o...")
  "S1: Keep it", "S2: Keep it", 1       => ("S1: K...", "S2: K...")
  "S1: No", "S1: No (amended)", 1       => ("S1: No", "S1: No (amended)")
  "S1: No", "S1: No (amended)", 2       => ("S1: No", "S1: No (amended)")
  "S1: No (amended)", "S1: No", 3       => ("S1: No (amended)", "S1: No")
  "S1: No...", "S1: No... (amended)", 5 => ("S1: No...", "S1: No... (amended)")
  "S1: No...", "S1: No, never", 5       => ("S1: No...", "S1: No, n...")
  "S1: Dŷ Croes", "S1: Dŵr", 2          => ("S1: Dŷ...", "S1: Dŵ...")
  "S1: No", "Register closed", 1        => ("S1: N...", "Register closed")
}
