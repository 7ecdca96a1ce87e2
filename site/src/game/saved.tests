import ./drives { bump, driven, shunt }

fn bump_entry() -> Entry { driven(bump).entry() else panic("it parks") }

test "a saved entry reads back as it was, but only at its own site" {
  set_time_limit(2m)
  entry = bump_entry()
  text = text_of_entry(entry)
  expect text.starts_with(`{"pulls":1,"bumps":1,"decimeters":588,"moves":[4322,4322,`)
  expect entry_from(text, 0) == entry
  expect entry_from(text, 1) is none and entry_from(text, 6) is none
}

test "a saved entry that's damaged, or that claims another score, is left out" {
  set_time_limit(2m)
  text = text_of_entry(bump_entry())
  (all_but_last_move, _) = text.cut_last(',')
  for damaged in [
    text.replace(`"bumps":1`, `"bumps":0`),
    text.replace(`"pulls":1`, `"pulls":9223372036854775807`),
    text.replace("588", "587"),
    text.replace("[", "[-1,"),
    text.replace("[", "[99999,"),
    text.replace("[", "[" + "4320,".repeat(500)),
    all_but_last_move + "]}",
    all_but_last_move,
    `{"pulls":0,"bumps":0,"decimeters":0,"moves":[]}`,
    "null",
    "",
  ] {
    expect entry_from(damaged, 0) is none
  }
}

fn shunt_attempt() -> Attempt { driven(shunt[..3], 7).attempt() else panic("it has moved") }

test "a saved attempt reads back as it was" {
  attempt = Attempt { ..shunt_attempt(), was_helped: each(false, true) }
  expect attempt_from(text_of_attempt(attempt)) == attempt
}

test "a saved attempt is refused if it's cut short, or any character is changed or lost" {
  set_time_limit(2m)
  text = text_of_attempt(shunt_attempt())
  for at in 0..text.size {
    (start, rest) = (text[..at], text[at + 1..])
    other = if text[at] == '1' { "2" } else { "1" }
    for damaged in ["{start}", "{start}{rest}", "{start}{other}{rest}"] {
      expect attempt_from(damaged) is none
    }
  }
}
