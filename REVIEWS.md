# Reviews

## 2027-01-08, at b996e14

I drove the built page in Chromium, by keys, mouse and touch, on a software GPU. No real phone was used.

These showed no fault:

- The ticket's eight cases, and 120 reloads during random driving at ten sites.
- Two tabs, a crashed tab, quitting the browser with a pedal down, and storage that's full, damaged or refused.
- Coming back after the warden's help, and letting go of a control outside the window or under the help or the book.
- Coming back at 1,145.8 m and parking at 1,179.0 m, which went in the book, and at 1,209.4 m, which didn't.
- Some of the proved rules, in tests that I didn't commit: the perfect reverse at 200 more sites, and wild drives at eight. Each bump was the thing they were wincing at, the rig was never inside anything, and each attempt came back from its saved text with the same drive and tracks.

### Bug

**On a touch screen, a small sideways phone has the toolbar over the sign, where it hides the count of bumps.**

- Input: with nothing saved, open the page on a touch screen at 640 by 360. In a test, that's `tab = open_blank_tab(); tab.add_touch_screen(); tab.resize(640, 360); tab.visit("/")`.
- Right answer: the sign and the toolbar are apart. README.md says that they never overlap, from 640 by 320 sideways.
- What happened: the sign runs from 8 to 378 pixels across, and the toolbar from 358 to 632. It covers the end of "Buttercup Meadow" and most of the number of bumps. The same happens at 640 by 320 and 640 by 480, and at any width up to 659. At 667 by 375, they overlap by 4 pixels at site 15 and by 13 at site 105. With a mouse, none of these overlaps.

### For the owner to decide

I saw each of these. README.md already allowed for the first three, at least in part.

1. **A killed browser can bring back an attempt that you'd given up, and lose an entry.** Reverse for 2 seconds, and wait 8. Press R, park with Tidy for "A new best", press N, pull forward, and kill the browser 20 seconds later. The page opened at Buttercup Meadow with the first 3.2 m attempt and "You're back where you left off", and the entry was gone. The ticket asks for the latest attempt or a fresh start. It matters if your phone kills the whole browser, and not just the tab.
2. **A tap in another tab forgets your attempt.** Open two tabs, and reverse for 3 seconds in the first. In the second, click the wheel without turning it. Close the first, and reload the second. The attempt is gone, though you neither parked, chose a site nor moved the second rig. Should only moving the rig count as driving there?
3. **Taking over from the warden keeps nothing until you move the rig.** Press P, wait 10 seconds, take the wheel, and reload. The rig is back at the start.
4. **Back can show an older attempt.** Drive, go to another address, open the game again, drive on to 9.5 m, and press Back twice. The browser revived the first page with its earlier rig, as if it were a second tab. Driving there for a second replaced the 9.5 m attempt with one of 7.7 m.
5. **A key that's held through a reload drives again once you steer.** Hold ↓, reload, and drag the wheel. Reverse lights at the key's next repeat, without a new press.
6. **A double click on Watch ends the replay at once.** The second click lands on the crowd, which starts the site afresh.

## 2027-01-08, a second look, at 172e347

The review above went through saving and coming back, so this one went through the crowd, the picture, the window and the keyboard. It was Chromium on a software GPU again, with touch emulated and the frames stepped by a script. The bug above is still there.

These showed no fault:

- Thirty messy drives at the first six sites, of up to 41 pulls and 46 bumps, with the whole crowd on the CPU. In every third frame, nobody was within 0.4 m of the rig, and faces showed each wince. In the 29 that parked, everyone sat down, and the entry replayed with the same tracks.
- 192 wild drives at twelve sites. The middle of a wince was always in a square window, once the view had had its time to glide. These and the messy drives were tests that I didn't commit.
- The signs, controls, pointer and bubbles at 16 window sizes, by mouse and by touch, at the start, after a bump, with the warden and under two verdicts, but for what's listed here.
- Windows from 1 by 1 to 9,000 by 300, dark mode, the night site, losing the GPU partway, and 53 pulls followed by a reload.
- Driving keys and shortcuts under the help and the book, N with Ctrl, Alt, Meta or Caps Lock, and tapping or holding Reverse as the verdict arrives.
- Twelve minutes of the warden's tour, to site 13, with the script's heap under 5 MB. A book of 60 entries opened in 1.7 seconds.

### Bug

**With larger text set in the browser, the toolbar covers the sign, and the title runs off it.** It's only a matter of looks, and needs no touch screen.

- Input: set Chromium's font size to 20 pixels ("Large") in place of 16, and open the page with nothing saved, at 640 by 320 and at 1280 by 800. I set it by the DevTools command `Page.setFontSizes`.
- Right answer: the sign and the toolbar are apart, and the sign holds its words. README.md says that they never overlap from 640 by 320, and makes no exception for the size of text.
- What happened: at 640 by 320, the sign runs from 8 to 460 pixels across, and the toolbar from 382 to 632. At 1280 by 800, the sign ends at 284, and its title goes on over the crowd to 312. With 24 pixels ("Very large"), the title goes on to 368, and the toolbar overlaps the sign at 740 by 340 and 844 by 390 too. At 640 by 320, the sign and the hint then reach into the middle, which should be clear.

### For the owner to decide

I saw each of these. None plainly breaks a rule.

1. **Space can end an attempt.** Click "Start again", reverse with ↓ for 3 seconds, and press Space, as someone might for a brake. The button still has the focus, so the site starts afresh and the attempt is forgotten. Yet Space and Enter do nothing on the Reverse pedal when that has the focus.
2. **Site 7's sign says "One gentle bend", and it has four sharp ones.** Press N six times, and then P. The warden drives 92.6 m, against 33.0 m at site 1. Each later round has the first round's notices, with layouts as hard as the sixth's.
3. **On a touch screen at 640 by 320, the verdict reaches into the middle.** After Bump, with "A new best", its top is at 215 pixels, and the middle goes down to 240. With a mouse it keeps out. README.md's rule for the middle doesn't name the verdict.
4. **A few people sit on the tracks after a messy drive.** That was so in 9 of the 29. It was at most 6 people in seven of those, and 47 and 162 in the others. In the worst, the tracks could still be followed.
5. **The right mouse button keeps a pedal down.** Hold the left on the crowd, press the right, and let go of the left. The rig goes on reversing until the right is let go. I couldn't try it with a real context menu.
