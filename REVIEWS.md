# Reviews

## 2027-01-08, at b996e14

I drove the built page in Chromium, by keys, mouse and touch, on a software GPU. No real phone was used.

These showed no fault:

- The ticket's eight cases, and 120 reloads during random driving at ten sites.
- Two tabs, a crashed tab, quitting the browser with a pedal down, and storage that's full, damaged or refused.
- Coming back after the warden's help, and letting go of a control outside the window or under the help or the book.
- Coming back at 1,145.8 m and parking at 1,179.0 m, which went in the book, and at 1,209.4 m, which didn't.
- Some of the proved rules, in tests that I didn't commit: the perfect reverse at 200 more sites, and wild drives at eight. Each bump was the thing they were wincing at, the rig was never inside anything, and each attempt came back from its saved text with the same drive and tracks.

### Bug

**On a touch screen, a small sideways phone has the toolbar over the sign, where it hides the count of bumps.**

- Input: with nothing saved, open the page on a touch screen at 640 by 360. In a test, that's `tab = open_blank_tab(); tab.add_touch_screen(); tab.resize(640, 360); tab.visit("/")`.
- Right answer: the sign and the toolbar are apart. README.md says that they never overlap, from 640 by 320 sideways.
- What happened: the sign runs from 8 to 378 pixels across, and the toolbar from 358 to 632. It covers the end of "Buttercup Meadow" and most of the number of bumps. The same happens at 640 by 320 and 640 by 480, and at any width up to 659. At 667 by 375, they overlap by 4 pixels at site 15 and by 13 at site 105. With a mouse, none of these overlaps.

### For the owner to decide

I saw each of these. README.md already allowed for the first three, at least in part.

1. **A killed browser can bring back an attempt that you'd given up, and lose an entry.** Reverse for 2 seconds, and wait 8. Press R, park with Tidy for "A new best", press N, pull forward, and kill the browser 20 seconds later. The page opened at Buttercup Meadow with the first 3.2 m attempt and "You're back where you left off", and the entry was gone. The ticket asks for the latest attempt or a fresh start. It matters if your phone kills the whole browser, and not just the tab.
2. **A tap in another tab forgets your attempt.** Open two tabs, and reverse for 3 seconds in the first. In the second, click the wheel without turning it. Close the first, and reload the second. The attempt is gone, though you neither parked, chose a site nor moved the second rig. Should only moving the rig count as driving there?
3. **Taking over from the warden keeps nothing until you move the rig.** Press P, wait 10 seconds, take the wheel, and reload. The rig is back at the start.
4. **Back can show an older attempt.** Drive, go to another address, open the game again, drive on to 9.5 m, and press Back twice. The browser revived the first page with its earlier rig, as if it were a second tab. Driving there for a second replaced the 9.5 m attempt with one of 7.7 m.
5. **A key that's held through a reload drives again once you steer.** Hold ↓, reload, and drag the wheel. Reverse lights at the key's next repeat, without a new press.
6. **A double click on Watch ends the replay at once.** The second click lands on the crowd, which starts the site afresh.
