test reference_of {
  "S1: Keep Elm Park whole"    => 1
  "S10: Keep Elm Park whole"   => 10
  "S2: S9: Move the line east" => 2
  "S3: Register closed"        => 3
  "Register closed"            => none
}
