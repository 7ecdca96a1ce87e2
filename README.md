# Left Hand Down a Bit

Reverse a caravan to the flag through thirty thousand helpful campers. They pick up their chairs wherever they reckon you're heading, so a parting opens behind you, or ahead while you pull forward, and swings with the wheel. Taps, tent pegs, barbecues and gnomes are hidden among them. Aim at one, and the faces round it turn pink and the wince spreads in rings. Every pull forward fetches more people out of their tents. Park, and they all sit down to look at your tyre tracks.

There are six campsites, from a sunny meadow to an arrival after dark, each harder than the last. After those, they come round again with new layouts, all as hard as the sixth, so only the first site's notice promises one gentle bend. If you touch nothing, the warden drives the tour for you. Steering or a pedal takes over from him. After you've looked around, opened the help or the visitors' book, or come back to an attempt, he only finishes a site that he has begun.

    stet run     # serves it at http://127.0.0.1:8080, for a browser that has WebGPU
    stet prove   # proves the claims
    stet test    # takes about 45 minutes, since the page's tests draw on a software GPU

`stet test --scripts` also tries larger text, which needs node and Chromium.

| To | Press | Or |
|-|-|-|
| Steer | ← → or A D | drag sideways on the wheel, a pedal or the crowd |
| Reverse | ↓ or S | hold Reverse, or anywhere on the crowd |
| Pull forward | ↑ or W | hold Forward |
| Look around, start again, watch the warden, skip a site, open the book, get help | M, R, P, N, B, ? | use the toolbar |

A control stays held until the last key or finger on it lets go. Both pedals at once do nothing. As soon as Forward is held, any press on the crowd only steers, whichever came first, and goes on that way until it's lifted.

R, P and N end an attempt without asking, and so do the book's Drive and Watch.

Once you steer, press a pedal or come back to an attempt, Space and Enter work no toolbar button until you next move to one with Tab. Clicking a button doesn't count, and a pedal that's still held after Tab counts as driving since. At a verdict, Enter goes to the next site.

## What the words mean

- **Your present curve** is where you'd go with the wheel held still. The parting, the wince, its rings and the gasps all follow it.
  - While Forward is held and Reverse isn't, it's the next 6 meters forward. That starts before the rig moves, and lasts even against something that you've hit. It ends sooner at a bump, but not on the pitch, since going forward doesn't park. The view goes to the car's nose to show it.
  - At all other times it's the next 15 meters in reverse, so that you can aim first. It ends sooner at a bump, at a jackknife or on the pitch.
  - Nobody winces at anything beyond those 15 meters behind and 6 ahead.
  - The view glides, taking a second to go forward and a second and a half to come back.
- **The middle of a wince** is the hazard that you'd hit, or for the hedge, the corner of the rig that would go into it. A bubble that's over it ends early, and whatever else is in front of it fades.
- **A bump** is the body of the car or the caravan touching a hazard, a tent, the flagpole or the hedge. It stops you dead. The drawbar passes over things. It's counted once, however you press on or scrape along, and again only after you've backed off, or got half a meter clear of the thing.
- **A jackknife** is a fold of 80 degrees. It stops you too, but it isn't a bump, so people mutter and don't wince. Almost any curve ends in one if it's held, and a wince at that would tell you nothing.
- **Advice** is about reversing, whichever pedal is held. None of the sayings for "Keep coming" shows during a wince, or while the present curve ends in a jackknife within 3 meters.
- **You're parked** when you reverse the whole caravan inside the bunting, with its tail toward the flag.
- **A pull forward** lasts until you next reverse. Each of the first 50 brings 400 people, and each later one brings a straggler.
- **Distance** is how far the car's rear axle has rolled, forward and back, to the nearest tenth of a meter. A half rounds up. Every verdict gives it.

## The visitors' book

The book has a row for each of the first six sites, each site with an entry, and the one you're at, in order. Drive starts that site afresh, and Watch replays its entry. While the book is open, the game stands still, whoever is driving. Held controls are let go, and none can be worked.

A double click or tap on Drive, Watch or Close counts as one. Any further press that begins within half a second and 20 pixels of that click does nothing, however long it's held. Keys and all other presses work at once, except that Stet itself drops a quick second tap on a button from a little further away.

**Entries.** Each site number has one at most, so sites 1 and 7 are separate.

- When you park with no help from the warden, your drive is entered if there's no entry, or if it's better: fewer pulls and bumps together, then fewer bumps, then a shorter distance as shown. A tie keeps the old entry. He has only helped once he has moved the rig.
- The verdict says "A new best" just when that drive was entered.
- A drive whose distance shows as over 1,200.0 m is too long for the book, and its verdict says so, whoever drove.

**Watching.** A replay waits three seconds, and then plays your wheel and pedals from when you first touched them.

- No stop lasts over two seconds. A longer one loses its waiting first, and then the smallest movements of the wheel, but never a bump.
- Until it parks, steering, a pedal or a press on the crowd or the wheel starts that site afresh, and counts as your first touch there.
- It ends with the same verdict and tracks, and never changes the book.

**Saving.** An entry is saved in the browser as you park.

- Unless an attempt is kept, the page opens at the start of the site that you last chose or drove at, in any tab. Drive, Watch, R, P and N each choose one. The warden's own tour changes nothing that's saved.
- With two tabs open, each book has the better entry from either, for each site.
- A saved entry that's damaged, or that wouldn't park with its score, is left out, and your next unaided park there replaces it. If the saved site is damaged, the page opens at the first.
- If the browser won't save, your entries last until you leave, and the book says that they aren't being saved. They're tried again whenever you open it or park.

## Coming back

If you reload or close the page partway through an attempt, it opens with that attempt as you left it: the site, the rig, the wheel, the pulls, bumps, onlookers and distance, the tracks, and whatever you've knocked over. The rig is standing still, and no control is held, even by a key that you never let go of. Until you steer or press a pedal, the hint says "You're back where you left off."

- You carry on as usual, so the drive can still go in the book. If the warden had helped, he still has, and he doesn't take over while you wait.
- If the rig or the wheel was moving as you left, the attempt may be up to a second out of date. Otherwise it's exact. The view opens on the rig, and the remarks and where each camper stands aren't kept.
- An attempt is kept from when you first move the rig, so neither the warden's driving alone nor a replay is kept. It's forgotten when you park, or choose a site by Drive, Watch, R, P or N.
- Only one is kept. With two tabs, the page opens as the tab that you last drove or chose a site in was left. Touching the wheel or a pedal counts as driving, so in a tab where you haven't moved the rig, it forgets the other's attempt until you drive there again. Neither tab moves the other's rig.
- If what's kept is damaged, or the attempt's distance shows as over 1,200.0 m, or the browser won't save it, the page opens at the start of a site.

## The window

These rules apply from 360 by 640 upright, and from 640 by 320 sideways, by mouse or touch, with the browser's font size from 16 to 24 pixels, at any site up to 999, and with up to 999 pulls and 999 bumps.

- The sign, toolbar, hint and controls never overlap, and the site's number and name and the three counts can be read whole.
- Every word is inside its sign, button or bubble. The sign, hint, pedals and verdict follow your font size as far as the window has room, which from 960 by 600 is all the way, and are never smaller than at 16. The help and the book always follow it. Bubbles and the pointer keep their own size.
- The wheel and pedals are at least 44 pixels each way, and on a touch screen so are the toolbar's buttons.
- In a window that's wider than it's tall, and at most 480 high, the sign, toolbar, hint and controls keep out of the middle, which is the box of half its width and half its height.
- Until you park, either the middle of the pitch or the whole pointer is in the window, clear of all those. The pointer moves aside to find room, and to keep off a wince, and aims at the pitch from wherever it is.
- From five seconds after parking, unless you're looking around, the rig and all the tracks that are kept are in the window, with nothing over them. If you then stop looking around, or the window changes shape, the view glides to where that's so.
- A bubble is whole, with nothing in front of it, and keeps off the pitch's middle, the pointer, a wince and, once you've parked, the tracks. One that's in the way moves to the nearest speaker who has room, and goes if there's nobody. A new remark waits for room, and bubbles are hidden while the help or the book is open.
- In the book, every row and button can be reached by keyboard and read whole, with no sideways scrolling.

## The rules

[promises.stet](site/src/rules/promises.stet) states the main ones as a player would check them, and [game/promises.stet](site/src/game/promises.stet) does that for the warden, a replay and coming back.

The proofs cover the game, which moves on in ticks of a sixtieth of a second, and not the page round it. These parts are only tested, for every rule below:

- The controls and the display: that your keys and fingers reach the game, that they move the wheel and the rig, that Space, Enter and a double click do no more than they should, and that the page keeps the game going and shows it.
- All of the saving: writing entries and attempts down, reading them back, reloads, two tabs, damage, full storage and the site that the page opens at.
- The sites: that each number gives a site, and always the same one, and that only a route with one bend has a notice that calls it gentle.
- The geometry, which says where the bodywork is and what it touches. It's compared with a plain model, at random headings and folds.

A browser that's killed outright may lose its last minute of saving. A new entry can then be lost, and an earlier attempt can come back, even one that you'd finished or given up.

**The crowd never lies.** These are proved, for every site and state of play, including a replay:

- If you hold the wheel and carry on, for 15 meters in reverse or 6 forward, you bump just the thing that they're wincing at, or nothing if they aren't.
- They look the way the pedals say, after every tick until you park, and the rig only moves that way. Outside a replay, a pedal is down just while a key, a finger or the mouse holds it, and never while the warden is driving. No press on the crowd holds one while Forward is down.
- The crowd is told to wince exactly when your present curve would hit something. The wince's middle is at a hazard that the rig would touch, or at the corner that would go deepest into the hedge.
- After every tick, nobody is gasping without a wince. Nobody is telling you to keep coming during one, or within 3 meters of a jackknife.

These are only tested:

- The faces round the middle of a wince show it within a fifth of a second, and the parting follows the curve.
- While the view is following the rig, the middle of a wince is in the window. The view may take a second to get there after you press Forward, and a second and a half after you let it go.
- In windows of many shapes, whatever is in front of that middle is marked to fade. How faint it then looks has only been checked by eye.

**You can see where you're going, and where you went.** The page measures its signs and controls in each frame, and the game places the pointer and the bubbles by that.

- It's proved that, before you park, the pointer is only left out when the middle of the pitch is in the window and clear of what was measured.
- Each bubble's place is checked on every frame. It's proved that none is shown unless its box is in the window, and clear of what was measured, of the other bubbles, and of the boxes that are kept for the pointer or the pitch, a wince, the rig and the tracks.
- The rest of "The window" is only tested, in Chromium at many sizes, by mouse and with an emulated touch screen, and against plain models: the layout, the measuring, where a place in the field shows, that those boxes hold what they should, that room is found whenever there is any, that the pointer is clear, that a remark finds a speaker with room, and that the view fits the tracks. Other browsers' fonts haven't been tried.
- Those tests have 16-pixel text. [larger_text.mjs](site/test/larger_text.mjs) changes Chromium's own font setting, to 16, 20, 24 and a size drawn from between, in 19 windows, by mouse and by touch. At the start, at a verdict, and in the help and the book, it checks the layout, that the pointer and the bubbles are clear, and each word's place and size. It writes the longest name, counts and verdict over the real ones. It doesn't check that the view fits the tracks, or that a pointer shows whenever it should.

**Every pitch can be reached in one perfect reverse.** This is checked each time a site is made: the planner proposes a reverse, and the site is refused unless that parks. These are proved:

- No site exists without passing that check.
- The warden only takes over at the start, and never unasked once the game has noticed you.
- He never bumps or pulls forward. If you ask him and leave him to it, he parks.

It's only tested that each control on the page gets you noticed, that he starts and moves on by himself when nobody is playing, and that someone at the keyboard who asked for the crowd's advice four times a second would park in one reverse, at each of the first twelve sites.

**The verdict is fair.** These are proved:

- A bump is charged exactly when the rig runs into something that it wasn't already against, and it's for the thing they're wincing at. Driving never takes a bump or a pull off.
- Holding one pedal with the wheel still costs one bump at most. However you steer, one thing isn't charged twice while you're stuck, or while you scrape along it in one gear.
- There's a verdict just when you've parked. It's "One perfect reverse" just when there was no bump, no pull and no help from the warden.

The lesser verdicts are only tested, in a few cases.

**Watching an entry always parks, with the score that the book shows.** Each drive is played through before it becomes an entry, whether it's new or saved. These are proved:

- No entry exists unless its moves park with just its pulls, bumps and distance, within 1,200.0 m, and with no stop of over two seconds.
- Watch any entry and leave it alone, and the game parks with that score, in three seconds and then one tick for each move. Taking the wheel before then starts the site afresh.
- Each step that the rig takes is counted once, and the distance is 3 centimeters for each, to the nearest tenth of a meter.

That your own drive passes that check, once its stops are shortened, is checked each time you park, and tested with random fidgeting. It's only tested that a replay leaves the same tracks, and shows the wheel and pedals as you worked them.

**An entry is only ever replaced by a better drive, made without the warden.** These are proved:

- While the page is open, the book never loses an entry, or replaces one except by a better score.
- It accepts a drive exactly when you've parked unaided, not in a replay, within 1,200.0 m, and with a better score than any that's there.
- It has just the rows that it should, in order, each with its entry's score.
- While the game is paused for the book, it stands still, nothing is held, and the wheel and pedals do nothing.

It's only tested that the page offers your drive to the book as you park. A saved entry can't show who drove it, so one that's written by hand is accepted if it parks with its score. An entry of 1,200 meters takes about 220 KB of the browser's 5 MB, and a quarter of a second to check, when you park or first open the book.

**You come back to your attempt as it really was, or to a fresh start, and that adds no pull, bump or distance.** An attempt is kept as its moves, which are driven again each time the page opens. It's checked there that they end at the rig and the score that were kept, and it's a fresh start if they don't. These are proved of an attempt that's read back just as it was saved:

- If it comes back at all, it has the same site number, rig, pulls, bumps and distance. They stay so for as long as you touch nothing.
- Any help from the warden still counts. No control is held, and the hint says that you're back.
- You never come back to a rig that has parked, or gone over 1,200.0 m.

These are only tested:

- A sound attempt does come back, with its wheel, its tracks and what was knocked over.
- It's your latest attempt, to within a second. It's forgotten when you park, choose a site or go too far.
- Carrying on with a pull, or leaning on a bump, isn't charged again.

An attempt is written twice a second while you drive, and at once when you let go or leave. At 1,200 meters, an attempt takes about 200 KB, a hundredth of a second to write, and a fifth of a second to restore. Many stops can double those.

**Every pull forward brings more onlookers.** It's proved that each pull is counted once, and that more pulls always mean a larger number watching. That they then come out of the tents is only tested.

**The rig is never inside anything.** It's proved that the car and the caravan never overlap a hazard or the hedge, or fold past 80 degrees, that they're only ever parked on the pitch, and that they then stay put. The drawbar isn't covered, since it passes over things.

**Everyone steps clear in time.** This is only tested. The last thing that each person does in a frame is to step outside a margin round the rig. Tests try that from a grid of places round random rigs, and watch the whole crowd on the CPU: through wild drives, quick changes of pedal and a whole route, into and along the hedge, between tents, and in a jackknife beside one. Nobody's center comes within 0.4 meters of the bodywork. Someone with no other room may stand in the hedge or a tent. On the GPU it's only judged from the picture, at a jackknife and at the hedge, by looking for hats beside the car and the drawbar.

**The caravan swings and jackknifes like a real trailer.** This is only tested, against the known curves for a trailer on a straight and on a circle, and by checking that its tyres don't slide sideways.

Nothing about the picture is proved. [picture.tests](site/src/picture.tests) opens the page with a GPU, looks for each kind of thing where it should be, and reads the signs and a speech bubble. [window.tests](site/src/window.tests) looks at what's in front of what, [visitors_book.tests](site/src/visitors_book.tests) drives, saves and watches entries, [coming_back.tests](site/src/coming_back.tests) leaves partway through, and [stray_keys.tests](site/src/stray_keys.tests) and [double_click.tests](site/src/double_click.tests) try presses that mustn't end an attempt or a replay. Hands, chairs and a burst tap's spray are tested on the CPU instead. The page has only been run on a software GPU, so its frame rate on a real one hasn't been measured. Only the last 1,200 meters or so of tyre tracks are kept.

## The code

It's all in site/src, apart from the script in site/test.

| | |
|-|-|
| rules/ | The rig, the field, the curve, the planner, scores, entries and the proofs. Start with drive.stet |
| game/ | What else the CPU keeps: the driver's hands, the camera, the trail, the chatter, the warden, the book, its recordings and replays, the attempt that's kept, and where there's room in the window |
| crowd/ | Where people stand, and how the GPU moves them |
| picture/ | The shaders, which world.stet draws in order. There are no images or meshes |
| page/ | The controls and the words over the canvas, which app.stet puts together. shelf.stet does the saving |

The page uses Stet's look, icons, dialog, data table, tooltips and shortcuts. It leaves out five parts that might have fitted. The driving keys don't go through shortcuts, since they're held and it only hears presses. Remarks aren't toasts, since each has to stay over its speaker. Nor are they or the pointer floating panels, which keep inside the window but not off other things. Dragging doesn't use extra/gestures, which is for panning and zooming, and holds back a small movement in case it's a tap. Entries aren't kept in `storage.records`, where the later of two tabs' saves wins, even if it's the worse drive. Nor is the attempt in `storage.slot`, which follows other tabs' saves, when it's only needed as the page opens.
