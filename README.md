# Left Hand Down a Bit

This is a game for the browser, in which you reverse a caravan to a flag through thirty thousand helpful campers. They stand so thickly that you can't see the taps, tent pegs, barbecues and gnomes among them, so you steer by their embarrassment. They pick up their chairs wherever they reckon you're heading, and they wince if that way hits something. Every pull forward fetches more of them out of their tents. Once you park, they all sit down to look at your tyre tracks.

## Run it

You need Stet, and a browser that has WebGPU. Run this in the project's folder, and open http://127.0.0.1:8080.

    stet run

## Play it

| To | Press | Or |
|-|-|-|
| Steer | ← → or A D | drag sideways on the wheel, a pedal or the crowd |
| Reverse | ↓ or S | hold Reverse, or anywhere on the crowd |
| Pull forward | ↑ or W | hold Forward |
| Look around, start again, watch the warden, skip a site, open the visitors' book, get help | M, R, P, N, B, ? | use the toolbar |

To park, reverse the whole caravan inside the bunting, with its tail toward the flag. A red pointer shows the way while the pitch is out of sight. The parting in the crowd shows where you'd go with the wheel held still, so aim it before you move, and steer again if the faces turn pink. A bend keeps getting sharper if it's left alone. Start one with a little wheel, and then steer the other way to hold it.

Try this at the first site, Buttercup Meadow.

1. Press R, so that the warden doesn't start without you. The parting behind the caravan ends in pink faces.
2. Hold ↓ for eight seconds anyway. You hit the barbecue that they were wincing at, and the sign counts one bump.
3. Press P, and watch the warden's wheel. He starts afresh and parks in 22 seconds, and the verdict says "That's how it's done" and "33.0 m".
4. Click "Have another go", and do as he did. Reverse for 4 seconds with the wheel 28 degrees right, for 5 with it 112 left, and for 3 with it 294 left. Then center it, and reverse until you're in. The verdict says "One perfect reverse" and "33.2 m", and the drive goes in the visitors' book.

Nobody's hands are that exact, so correct as you go by the parting. This command makes the drive of step 4 exactly, without a browser.

    $ stet eval site/src/game/drives.tests 'driven(tidy).verdict()?.title'
    driven(tidy).verdict()?.title => some("One perfect reverse")

## What's proved, and what's only tested

The game moves on in ticks of a sixtieth of a second, and the proofs cover those ticks, for every site and state of play. In short, it's proved that the crowd never lies, that every pitch can be reached in one perfect reverse, and that the rig is never inside anything. It's also proved that bumps and pulls are counted fairly, that the book only trades an entry for a better one, and that coming back to an attempt costs you nothing.

The page round the game is only tested. That means that every proved rule relies on tests for these four things:

- Your keys and fingers reach the game and move the wheel and the rig, and the page keeps the game going and shows it.
- Entries and attempts are written down and read back correctly.
- Each number gives a site, and always the same one.
- The geometry is right about where the bodywork is and what it touches.

It's also only tested that everyone steps clear in time, that the caravan swings like a real trailer, and that the signs fit the window. Nothing about the picture is proved. Each exact rule below says which kind it is.

## The exact rules

### The controls

These are proved:

- Outside a replay, a control is held just while a key, a finger or the mouse holds it, and never while the warden is driving.
- No press on the crowd holds a pedal while Forward is down.
- While the book is open, the game stands still, whoever is driving. Held controls are let go, and none can be worked.

These are only tested:

- A press on the crowd that Forward has overruled only steers until it's lifted, whichever came first.
- Both pedals at once do nothing, and so do left and right at once. A key that's pressed with Ctrl, Alt or Meta down doesn't drive.
- R, P, N and the book's Drive and Watch each *choose a site*, which ends an attempt without asking.
- Once you steer, press a pedal or come back to an attempt, Space and Enter work no toolbar button until you next move to one with Tab. Clicking a button doesn't count, and a pedal that's still held after Tab counts as driving since. At a verdict, Enter goes to the next site.
- After a click or tap on Drive, Watch or Close, any press that begins within half a second and 20 pixels of it does nothing, however long it's held. Keys and all other presses work at once.

### The crowd

Your *present curve* is where you'd go with the wheel held still. While Forward is held and Reverse isn't, it's the next 6 meters forward, even before the rig moves or against something that you've hit. At all other times it's the next 15 meters in reverse. It ends sooner at a bump, and in reverse at a jackknife or on the pitch too.

These are proved, in a replay too:

- Until you park, the crowd looks along that curve after every tick, and the rig only moves the way that they're looking.
- They're told to wince exactly when the curve would hit something. If you hold the wheel and carry on to its end, you bump just the thing that they're wincing at, or nothing if they aren't.
- The *middle of a wince* is the hazard that you'd hit. For the hedge, it's the corner of the rig that would go deepest into it.
- Nobody gasps without a wince. Nobody tells you to keep coming during one, or while the curve ends in a jackknife within 3 meters.
- More pulls always mean a larger number watching.

These are only tested:

- The parting follows the curve. The faces round the middle of a wince show it within a fifth of a second, and it spreads in rings.
- While the view is following the rig, the middle of a wince is in the window. The view takes up to a second to glide to the car's nose when you press Forward, and a second and a half to come back.
- Advice is about reversing, whichever pedal is held. Someone at the keyboard who asked for it four times a second would park in one reverse, at each of the first twelve sites.
- Each of the first 50 pulls brings 400 people out of the tents, and each later one brings a straggler.
- Everyone steps clear in time, so that nobody's center comes within 0.4 meters of the bodywork. Someone with no other room may stand in the hedge or a tent.

### Driving and the verdict

A *bump* is the body of the car or the caravan touching a hazard, a tent, the flagpole or the hedge. The drawbar passes over things. You're then *against* the thing until you back off, or get half a meter clear of it. A *jackknife* is a fold of 80 degrees. A bump and a jackknife both stop you dead, but people only mutter at a jackknife, since almost any curve ends in one and a wince would tell you nothing. A *pull forward* lasts until you next reverse. *Distance* is how far the car's rear axle has rolled, forward and back.

These are proved:

- The car and the caravan never overlap a hazard or the hedge, or fold past 80 degrees. They're only ever parked by reversing onto the pitch, and they then stay put.
- A bump is charged exactly when the rig runs into something that it wasn't already against, and it's for the thing that they're wincing at. However you steer, one thing isn't charged twice while you're stuck, or while you scrape along it in one gear. Holding one pedal with the wheel still costs one bump at most.
- Each pull is counted once, and driving never takes a bump or a pull off.
- Each step of the rig counts once, as 3 centimeters. The distance is rounded to the nearest tenth of a meter, and a half rounds up.
- There's a verdict just when you've parked. It's "One perfect reverse" just when there was no bump, no pull and no help from the warden, who has only helped once he has moved the rig.

These are only tested:

- The caravan swings and jackknifes like a real trailer.
- Every verdict gives the distance. Unaided, 1 or 2 pulls and bumps in all are "Not bad, considering", 3 to 5 are "Well, it's in", 6 to 11 are "Like a ploughing match", and more are "A local legend".

### The sites and the warden

Each time a site is made, the planner proposes a perfect reverse, and the site is refused unless that parks. These are proved:

- No site exists without passing that check.
- The warden only takes over at the start of a site, and never unasked once the game has noticed you.
- He never bumps or pulls forward. If you ask him and leave him to it, he parks.

These are only tested:

- There are six campsites, from a sunny meadow to an arrival after dark, each harder than the last. They then come round again with new layouts, all as hard as the sixth, so only the first site's notice promises one gentle bend.
- If you touch nothing, the warden drives from site to site by himself. Steering or a pedal takes over from him.
- The game notices you when you use any control or tool, or come back to an attempt. He then only finishes a site that he has begun.

### The visitors' book

The book has at most one *entry* for each site number, so sites 1 and 7 are separate. Drive starts a site afresh, and Watch replays its entry. A drive is *too long* if its distance shows as over 1,200.0 m. Each drive is played through before it becomes an entry, whether it's new or saved, so the recording of your own is checked each time you park.

These are proved:

- The book has a row for each of the first six sites, each site with an entry and the one you're at, in order, each with its entry's score.
- It accepts a drive exactly when you've parked unaided, not in a replay, and the drive isn't too long and beats any entry that's there. Fewer pulls and bumps together win, then fewer bumps, and then a shorter distance as shown. A tie keeps the old entry.
- While the page is open, the book never loses an entry, or replaces one except by a better score.
- No entry exists unless its moves park with just its score, without being too long, and with no stop of over two seconds.
- If you watch an entry and leave it alone, it parks with that score, in three seconds and then one tick for each move. Taking the wheel before then starts the site afresh.

These are only tested:

- The page offers your drive to the book as you park, and the verdict says "A new best" just when it was entered. If a drive is too long, the verdict says so, whoever drove.
- A replay shows your wheel and pedals from when you first touched them, and ends with the same verdict and tracks. A long stop loses its waiting first, and then the smallest movements of the wheel, but never a bump.
- Steering, a pedal or a press on the crowd or the wheel all take the wheel from a replay, and count as your first touch at the fresh site.
- An entry is saved in the browser as you park. With two tabs open, each book has the better entry from either, for each site.
- A saved entry that's damaged, or that wouldn't park with its score, is left out, and your next unaided park there replaces it.
- If the browser won't save, your entries last until you leave, and the book says that they aren't being saved. They're tried again whenever you open it or park.

### Coming back

If you reload or close the page partway through an attempt, it opens with that attempt. The attempt is kept as its moves, which are driven again and checked each time the page opens. These are proved of one that's read back just as it was saved:

- If it comes back at all, it has the same site number, rig, pulls, bumps and distance, and they stay so for as long as you touch nothing.
- Any help from the warden still counts. No control is held, and the hint says that you're back.
- You never come back to a drive that has parked or is too long.

These are only tested:

- A sound attempt does come back, with its wheel, its onlookers, its tracks and whatever you've knocked over. The view opens on the rig, and the remarks and where each camper stands aren't kept.
- It's exact, unless the rig or the wheel was moving as you left, when it may be up to a second out of date.
- Until you steer or press a pedal, a key that you never let go of holds nothing, and the hint says "You're back where you left off."
- You carry on as usual, so the drive can still go in the book, and an unfinished pull or a bump that you lean on isn't charged again.
- An attempt is kept from when you first move the rig, so neither the warden's driving alone nor a replay is kept. It's forgotten when you park, choose a site or make it too long.
- Only one attempt is kept, and the page opens as the tab that you last drove or chose a site in was left. Touching the wheel or a pedal counts as driving, so in a tab where you haven't moved the rig, it forgets the other's attempt until you drive there again. Neither tab moves the other's rig, and the warden's own tour changes nothing that's saved.
- If no attempt is kept, or it's damaged, or its moves don't end at its rig and score, or the browser wouldn't save it, the page opens at the start of the site that you last chose or drove at. If that's damaged too, it opens at the first.

### The window

The page measures its signs and controls in each frame, and the game places the pointer and the bubbles by that. These are proved, given those measurements:

- Until you park, the pointer is only left out when the middle of the pitch is in the window and clear of the signs and controls.
- Each bubble's place is checked on every frame. None is shown unless its box is in the window, and clear of the signs, the controls, the other bubbles, and the boxes that are kept in sight.

The rest is only tested. It applies from 360 by 640 upright and from 640 by 320 sideways, by mouse or touch, with the browser's font size from 16 to 24 pixels, up to site 999, and with up to 999 pulls and 999 bumps.

- The sign, toolbar, hint and controls never overlap. In a window that's wider than it's tall, and at most 480 high, they keep out of the middle, which is the box of half its width and half its height.
- Every word is inside its sign, button or bubble, and the site's number and name and the three counts can be read whole. The sign, hint, pedals and verdict follow your font size as far as the window has room, which from 960 by 600 is all the way, and are never smaller than at 16. The help and the book always follow it. Bubbles and the pointer keep their own size.
- The wheel and pedals are at least 44 pixels each way, and on a touch screen so are the toolbar's buttons.
- The pointer is whole and clear of the signs and controls. It moves aside to find room, and to keep off a wince, and aims at the pitch from wherever it is.
- The boxes that are kept in sight hold the pointer or the pitch's middle, and any wince. Once you've parked, they hold the rig and the tracks.
- A bubble that's in the way moves to the nearest speaker who has room, and goes if there's nobody. A new remark waits for room, and bubbles are hidden while the help or the book is open.
- A bubble that's over the middle of a wince ends early, and whatever else is in front of it fades, apart from a tooltip.
- From five seconds after parking, unless you're looking around, the rig and its tracks are in the window, with nothing over them. If you then stop looking around, or the window changes shape, the view glides to where that's so.
- In the book, every row and button can be reached by keyboard and read whole, with no sideways scrolling.

## Known limits

- Back can revive an older page, which then acts as a second tab.
- A key that's held through a reload drives again once you steer.
- If the right mouse button is pressed too, a pedal stays down until both are let go.
- Some people may sit on the tracks after a long struggle, and only the last 1,200 meters or so of tracks are kept.
- On a touch screen at 640 by 320, the verdict can reach into the middle.
- Only the book's buttons are guarded against a double click. Stet itself also drops a quick second tap on a button from a little over 20 pixels away.
- A browser that's killed outright may lose its last minute of saving. A new entry can then be lost, and an earlier attempt can come back, even one that you'd finished or given up.
- A saved entry can't show who drove it, so one that's written by hand is accepted if it parks with its score.

## Work on it

    stet prove             # proves the claims, in about two minutes
    stet test              # can take 45 minutes, since the page's tests draw on a software GPU
    stet test --scripts    # also tries larger text, which needs node and Chromium

The code is all in site/src, apart from site/style.css and the script in site/test.

| Folder | What it holds |
|-|-|
| rules/ | These are the rig, the field, the curve, the planner, scores and entries. Start with drive.stet. |
| game/ | This is what else the CPU keeps. Start with game.stet, which is one visit to a site, and pilot.stet, which says who is driving. |
| crowd/ | This decides where people stand, and moves them on the GPU. |
| picture/ | These are the shaders, which world.stet draws in order. There are no images or meshes. |
| page/ | These are the controls and the words over the canvas, which app.stet puts together. play.stet holds the tour, frames.stet runs it, and autosave.stet decides when shelf.stet saves it. |

[rules/promises.stet](site/src/rules/promises.stet) and [game/promises.stet](site/src/game/promises.stet) state the main proved rules as a player would check them.

An attempt is written twice a second while you drive, and at once when you let go or leave. At 1,200 meters, it takes about 200 KB of the browser's 5 MB, a hundredth of a second to write and a fifth of a second to restore, and many stops can double those. An entry of that length takes about 220 KB, and a quarter of a second to check, when you park or first open the book.

### The tests

Each module's tests are beside it, and the game's share the drives in game/drives.tests. The page's tests are at the top of site/src, in a file for each subject: app, picture, wince, controls, help, window, visitors_book, coming_back, stray_keys and double_click. They play the page through visit.tests, and read it through readings.tests.

- The geometry, and the search for room in the window, are compared with plain models. The trailer is compared with the known curves on a straight and on a circle, and its tyres mustn't slide sideways. Recordings are tried with random fidgeting.
- Stepping clear is tried from a grid of places round random rigs, and with the whole crowd on the CPU, through wild drives, along the hedge and between tents. On the GPU it's only judged from the picture, at a jackknife and at the hedge.
- The picture's tests look for each kind of thing where it should be. Hands, chairs and a burst tap's spray are tested on the CPU instead, and how faint a faded sign looks has only been checked by eye.
- The window's tests have 16-pixel text. [larger_text.mjs](site/test/larger_text.mjs) checks the layout and every word at up to 24, in 19 windows, with the longest name, counts and verdict written over the real ones. It doesn't check that the view fits the tracks, or that a pointer shows whenever it should.
- The page has only been run in Chromium, with touch emulated, on a software GPU. Other browsers' fonts and a real GPU's frame rate haven't been tried.

### Stet's parts

The page uses Stet's look, icons, dialog, data table, tooltips and shortcuts, and leaves out some parts that might have fitted. The driving keys don't go through shortcuts, since they're held and it only hears presses. Remarks aren't toasts, since each has to stay over its speaker. Nor are they or the pointer floating panels, which keep inside the window but not off other things. Dragging doesn't use extra/gestures, which is for panning and zooming, and holds back a small movement in case it's a tap. Entries aren't kept in `storage.records`, where the later of two tabs' saves wins, even if it's the worse drive. Nor is the attempt in `storage.slot`, which follows other tabs' saves, when it's only needed as the page opens.
