// A simulated tab has only a US keyboard. These are Russian, Greek, Dvorak and Colemak keys.
test foot_for {
  "а", "KeyF" => some(:heavy)
  "о", "KeyJ" => some(:light)
  "φ", "KeyF" => some(:heavy)
  "ξ", "KeyJ" => some(:light)
  "п", "KeyG" => none
  "j", "KeyC" => some(:light)
  "f", "KeyE" => some(:heavy)
}

test "a key's letter comes before its position" {
  expect foot_for("j", "KeyF") == :light and foot_for("f", "KeyJ") == :heavy
  expect foot_for("b", each("KeyF", "KeyJ")) is none
}
