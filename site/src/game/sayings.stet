// What people say. Nobody names a hazard until it has been hit, since that would be telling.
import ../rules/field { Thing }
import ./advice { Advice }
import ./campsites { Campsite }

// A bump with no thing is with the hedge.
pub type Topic =
  | small_talk
  | local(Campsite)
  | advice(Advice)
  | wince
  | bump(Thing?)
  | jackknife
  | pull
  | parked

pub fn sayings_on(topic: Topic) -> List<Text> {
  match topic {
    :small_talk => small_talk
    :local(campsite) => local_sayings(campsite)
    :advice(advice) => advising(advice)
    :wince => [
      "Ooooh.",
      "Ssssss!",
      "I can't look.",
      "No no no no no.",
      "Oh, Maureen.",
      "Cover the dog's eyes.",
      "Eeesh.",
      "Tell me when it's over.",
    ]
    :bump(some(thing)) => laments(thing)
    :bump(none) => ["That hedge is in the Domesday Book.", "There were wrens in that."]
    :jackknife => [
      "It's not meant to fold.",
      "You can read your own number plate!",
      "Is it a flat-pack?",
    ]
    :pull => [
      "Brian! Come and see this!",
      "Wake the children.",
      "Here we go again.",
      "Fetch your mother.",
      "Have I missed it?",
    ]
    :parked => [
      "Never doubted you.",
      "I talked them in, you know.",
      "Look at the state of that grass.",
      "Door's on the wrong side.",
      "Put the kettle on.",
      "It's not level.",
      "They leave tomorrow.",
    ]
  }
}

const small_talk: List<Text> = [
  "I wouldn't have started from there.",
  "Keith did it in one. In fog.",
  "We've got a motor mover.",
  "It'll be a hire car.",
  "Forty years I drove a milk tanker.",
  "Are you getting this, Pam?",
  "It's all in the mirrors.",
  "Just pretend we're not here.",
  "They do courses, you know.",
  "This is why we have a static.",
  "Scotch egg, anyone?",
  "Take your time. We've got till Sunday.",
  "That's never the right nose weight.",
  "Nice canoe. Shame.",
]

table local_sayings(campsite: Campsite) -> List<Text> {
  :meadow   => ["They only reseeded in April.", "I only came out for the showers."]
  :dunes    => ["Tide's in at four.", "My ice cream's gone, watching this."]
  :bog      => ["It's brightening up.", "We lost a Volvo there on Tuesday."]
  :rally    => ["This will go in the newsletter.", "Not a member, clearly."]
  :headland => ["They'll lose the light.", "It was lunchtime when I stood up."]
  :night    => ["Shhh!", "Some of us have a ferry to catch."]
}

table advising(advice: Advice) -> List<Text> {
  :left_hand_down  => ["Left hand down a bit!", "More left hand!", "Your other left!"]
  :right_hand_down => ["Right hand down a bit!", "More right hand!", "Your other right!"]
  :keep_coming     => ["Keep coming!", "Hold that!", "You could get a bus through there!"]
  :pull_forward    => ["You'll have to go forward.", "Pull up and straighten out!"]
}

table laments(thing: Thing) -> List<Text> {
  :peg      => ["That peg was holding something up.", "That was my good peg."]
  :tap      => ["There goes the drinking water.", "You've found the tap, then."]
  :barbecue => ["My sausages!", "Two hours, that took to light."]
  :gnome    => ["Not Gerald!", "That gnome had been to Spain."]
  :flagpole => ["Near the flag, we said.", "Half mast it is."]
  :tent     => ["Nan's in there!", "It was a four-berth."]
}
