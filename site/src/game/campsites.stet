// The campsites of the tour. After the last one it comes round again, with new layouts.

pub table Campsite | title: Str          | notice: Str {
  meadow           | "Buttercup Meadow"  | "One gentle bend. Nobody is watching."
  dunes            | "Sandy Bottom"      | "Five minutes from the beach, which is empty today."
  bog              | "Drizzlecombe Farm" | "They've been out here since six, in this."
  rally            | "The Rally Field"   | "The owners' club is holding its national rally."
  headland         | "Sunset View"       | "Not one of them is looking at the sunset."
  night            | "Late Arrivals"     | "Please keep noise to a minimum after ten."
}

pub fn campsite_for(number: Size) -> Campsite { Campsite.all[number % Campsite.all.size] }

// When the meadow comes round again, it's as hard as the last of them.
pub fn notice_for(number: Size) -> Text {
  campsite = campsite_for(number)
  if campsite == :meadow and number > 0 {
    "More bends this year. Still nobody is watching."
  } else {
    campsite.notice
  }
}
