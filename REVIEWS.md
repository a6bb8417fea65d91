# Reviews

## 2027-01-09, at e473814

I drove the page in Chromium, on its software GPU, at 1280×800, 1280×760, 880×550, 568×320 and 360×640.
I tried collars by button and key, taps on plants and rings, late sowing, odd `?seed=` values, a lost
GPU, a reload, 200 random steps, and the Almanac out to year 204. Outside the page I ran five meadows for
three years each under random sowing, snipping and collaring. At each tick I checked the nectar supply,
the holes, the seed and the collars, and at the end the accounts. None of those proved rules broke, and
nothing panicked.

The cases use `?seed=7` unless they say otherwise. Times are seconds into year 1, and the page opens at
8 s. Pixels are in a 1280×800 window that hasn't been zoomed or moved. Plots are numbered from 0, left to
right and from the back row forward.

### Bugs

**1. A tap on a plant's pods often acts on the plant in front of it.**
- **Input:** pause at 80 s, take Inspect, and click (909, 620). That's the middle of the ten pods on
  plot 74, the tenth in the second row from the front.
- **Right answer:** that plant's card, with 12 seeds, 0 drops by the side and 2 seedlings. The hint says
  "Tap a plant", and README.md says that a tool acts on what's drawn under the pointer. In autumn a plant
  is only a stalk with pods, and that's when its card is complete and you'd compare collared with bare.
- **What it did:** it opened plot 86's card, with 2 seeds, 25 drops by the side and no seedlings. Nothing
  shows the mistake, since the white ring is drawn round the very pods that were clicked.
- **It also loses a plant.** At 68 s, Sow shallow on the same pixel dug up plot 86's trumpet, and left
  plot 74 alone.
- **How often:** at 80 s, aiming at the middle of the pods misses 21 of the 70 plants that have any, and
  14 of the 25 that have eight or more. At 60 s it misses 15 of 67.

**2. In autumn, a tap on a seedling's green ring opens another plot's card.**
- **Input:** pause at 80 s, and inspect plot 66, the second in the second row from the front. Its card
  says "2 seedlings, ringed in green". Click the middle of the upper ring, at (262, 562).
- **Right answer:** the card of plot 53, which that ring marks. It has a 5 mm plant, and "a 4 mm seed is
  waiting for spring". README.md says that the rings mark the seedlings' plots, and that a tap is for the
  nearest plot.
- **What it did:** it opened plot 67's card, with a 3 mm plant and a 3 mm seed.
- **How often:** at 79 s and at 83 s, aiming at a ring's middle misses 74 of the 85 plots that have a
  seedling. At 84 s it misses none.

### For the owner to decide

1. **Should Collar work on a wild seed in winter?** Pause at 87 s, when only seeds show on the snow. Tap
   the one on plot 60, and press Collar. The card says both "Collared, so it can't be robbed" and "Here an
   11 mm seed is waiting for spring". The seed comes up with no collar, since that went on last summer's
   dead plant. The ticket says that seedlings don't inherit a collar, but also that Collar works on "a seed
   that has yet to come up". Someone who sets up a trial in winter loses it without warning.
2. **Should a bee starve beside flowers that she could enter?** README.md names this gap. With `?seed=2`,
   sow every plot deep at 30 s and collar them all. One bee with an 11 mm tongue gets no more nectar that
   summer, though she can reach five of each flower's seven drops. In seeds 1 to 20 that befell 8 of 260
   long-tongued bees. None went hungry in ten meadows whose own plants were all collared in spring.
3. **Should a late seed wait for spring if it's sown on a bud of the same depth?** README.md's two rules
   disagree. At 69 s, Sow shallow on plot 70, a 4 mm bud. It doesn't wait, as other seeds sown then do, and
   next spring the plot has a wild 3 mm plant in place of yours.
4. **Should a held C count once?** Each repeat of the key turns the collar over, so how it ends is chance.
5. **Should the arrows scroll a card that has the focus?** At 568×320 they don't, though Page Down does.
6. **Should the view clear the plant again when the window changes?** README.md only promises that as the
   card opens. After a change from 880×550 to 568×320, the card covered its own plant, on plot 54.
7. **Should anything be saved?** README.md names this too. A reload loses the Almanac and any trial.

## 2027-01-09, at 104a366

This looked where the review above didn't, and above all at touch screens. In Chromium, on its software
GPU, I used `tab.add_touch_screen()` and fingers, which gives the page a phone's larger buttons. I measured
the toolbar that way in 39 windows, and tapped plants in four sizes of sideways phone. I also tried keys
under an open dialog, sorting the Almanac and choosing a year while it ran, a pixel ratio of 3, double
clicks, and the keyboard's snip against the pointer's.

Outside the page, 24 new meadows averaged 24 shallow, 26 middling and 36 deep plants in years 40 to 60, and
30% stolen, which agrees with README.md. A dozen early snips set the side in 60 of 60 meadows. In 30
meadows no bee flew for as long as 12 s without landing. Nothing panicked. I didn't try the two bugs above
again, since no code has changed.

The cases use `?seed=7`, and times and plots are as above. The view hasn't been zoomed or moved.

### Bugs

**1. On a touch screen, the tap that opens a card also presses the card's button that appears under the
finger. So inspecting a plant can collar it, or take its collar off.**
- **Input:** on a touch screen at 844×390, pause as the page opens, and take Inspect. Tap (233, 125) once,
  with `finger_down` and `finger_up`. That's the blossom of plot 2, a 13 mm trumpet in the back row.
- **Right answer:** its card, with no collar. README.md says that "inspecting changes nothing", and the
  ticket that each seed gives the same meadow "until I collar something". A mouse's click there is right.
- **What it did:** the card opened with "Collared, so it can't be robbed". If you go on, year 1 sets 448
  seeds in place of 395, and robbers take 27% in place of 33%.
- **It also takes a collar off.** Shut that card, let the view come back, and tap the same place. The
  plant now has no collar, and nothing says that it had one. So checking on a trial can spoil it.
- **It also shuts a card as it opens.** A tap on plot 4's blossom, at (289, 133), leaves no card. Nor does
  a tap at (284, 125) with Watch, though one at (400, 125) gives a bee's card.
- **How often:** at 568×320 I tapped 16 blossoms near the middle of the two back rows. Plots 5, 6, 7 and
  24 were collared, and plots 9, 10 and 27 gave no card. At 667×375, a tap at (233, 96) collars a plant.
  At 932×430 none of seven taps went wrong.

**2. On a small tablet, the toolbar covers the front row of flowers.**
- **Input:** open the page on a touch screen at 962×601, and drag the meadow upward.
- **Right answer:** the front row can be seen and tapped, as it can in that window with a mouse, where the
  toolbar is 42 pixels high. A test is named "the toolbar hides no row of flowers, whatever the window's
  size".
- **What it did:** Guide went onto a second line, and the toolbar was 104 pixels high and as wide as the
  window. It covered the base of all 12 of the front row's plots, where the nectar, holes and collars are
  drawn, and left only some petals showing. The drag didn't bring them out, though zooming in first did.
- **How often:** at that height the toolbar takes two lines at every width from 901 to 965. That's with
  this machine's fonts.

### For the owner to decide

1. **Should a wilting flower take a snip?** The pointer and the keyboard disagree. At 880×550, pause at
   33 s, and click (612, 385) with Snip. That's plot 74, which has just begun to wilt and still looks open.
   Nothing happens. Aim at it with the arrows and press U, and it gains "A hole on the left by you".
   README.md says that each snip of a flower with no collar leaves a hole.
2. **Should a double click sow twice?** At 880×550, pause as the page opens, and click (729, 302) twice
   with Sow shallow. The first click is on plot 62's trumpet, and the second sows plot 48, behind it. By
   the page's own aiming, 5 of 78 blossoms pass a second click to another plot, and so can cost its plant.
3. **Should the chart's gray dot be explained?** The Almanac says that a dot shows "whether most holes were
   on the left or the right". Year 15 has 45 on the left and 25 on the right, and a gray dot. It takes two
   holes in three to color one, which neither the page nor README.md says.
