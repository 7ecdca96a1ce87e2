import ./drives { bump, driven }

fn bump_entry() -> Entry { driven(bump).entry() else panic("it parks") }

test "a saved entry reads back as it was, but only at its own site" {
  set_time_limit(2m)
  entry = bump_entry()
  text = text_of(entry)
  expect text.starts_with(`{"pulls":1,"bumps":1,"decimeters":588,"moves":[4322,4322,`)
  expect entry_from(text, 0) == entry
  expect entry_from(text, 1) is none and entry_from(text, 6) is none
}

test "a saved entry that's damaged, or that claims another score, is left out" {
  set_time_limit(2m)
  text = text_of(bump_entry())
  (all_but_last_move, _) = text.cut_last(',')
  for damaged in [
    text.replace(`"bumps":1`, `"bumps":0`),
    text.replace(`"pulls":1`, `"pulls":9223372036854775807`),
    text.replace("588", "587"),
    text.replace("[", "[-1,"),
    text.replace("[", "[99999,"),
    text.replace("[", "[" + "4320,".repeat(500)),
    all_but_last_move + "]}",
    all_but_last_move,
    `{"pulls":0,"bumps":0,"decimeters":0,"moves":[]}`,
    "null",
    "",
  ] {
    expect entry_from(damaged, 0) is none
  }
}
