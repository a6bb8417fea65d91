# The Side Door

The Side Door is a mountain meadow that you can watch and meddle with, drawn in the browser by WebGPU.
It shows how a bad habit spreads among bumblebees, and what that does to their flowers.

Long-tongued bees go into deep flowers by the front, and pollinate them. Short-tongued ones can't reach
all the nectar, so one of them bites a hole in the side, and others learn to use it. They even pick up
the side that it's on, so most summers turn out left-handed or right-handed. A year takes a minute and a
half, and each summer grows from the seed that the last one set.

Left alone, robbers multiply at first, and take half the nectar. Then flowers of a middling depth appear,
and by year 40 the meadow has found a balance. On average it then has 24 shallow plants, 25 middling and
37 deep, 16 of its 26 bees have short tongues, and robbers take 31% of the nectar.

## Run it

Run this in the project's folder:

    stet run

Then open <http://127.0.0.1:8080/?seed=7> in a browser that has WebGPU. The same seed always gives the
same meadow, and without one you get a new meadow each time.

1. Press **10×** and wait ten seconds, while the first year goes by.
2. Open the **Almanac**, and choose "Year 1" under "Account of". Whole deep blossoms set 4.3 seeds each,
   and those that robbers had holed set only 1.4.
3. Reload, and press Pause. Take up **Inspect**, tap the last plant on the right of the back row, and press
   **Collar** on its card. A red band appears round its blossom.
4. Press **3×**. Its card gives "0 visits and 0 drops by the side" all summer. Left alone, that plant
   loses 10 drops to robbers.

You can also **Watch** a bee to see what she has learned, **Sow** shallow or deep flowers by tapping or
dragging, and **Snip** holes yourself. Scroll or pinch to zoom. It all works by keyboard too, where the
arrows aim a tool or move the view, and U uses the tool. The **Guide** explains the colors and lists the
keys.

## The rules

**A rule that begins in bold is proved,** and the others are only tested. Time passes in ticks, 60 to a
second.

### Nectar and pollen

- **There's one supply of nectar.** Every drop made in a summer is in a flower, has been drunk, or dried
  up when its flower died. No visit or snip makes any. A bee gains just what the flower loses, which is
  all of it through a hole, and by the front only what her tongue reaches. Her drops are counted under
  the route that they came by.
- **Side visits never pollinate.** They neither leave pollen nor pick it up, and a flower only gains seed
  when a bee finishes going in by its front.
- **A bee carries the pollen of the last flower that she entered,** even a dry one. It fathers seed in the
  next just if that's on another plot, is within 3 mm of the same depth, and has room for more.

### Holes

- **A hole stays until its flower dies,** which it only does by wilting or by being sown over.
- **Holes come from cuts and snips.** Each finished cut, and each snip of a flower with no collar, leaves a
  hole on its own flower and side, and nothing else makes one.

### Bees

- **A bee picks her method by her own tongue and remembered times.** She takes the one that would get the
  most nectar for her time from a full flower of that depth. In a tie she'd rather go in than search, and
  search than cut. She never cuts a flower that she could empty from the front, though she may cut one
  whose top drops she could reach.
- **She never cuts a flower that has a hole,** or searches it in vain. If you snip a flower while she's
  doing either, she starts over and uses your hole, unless you then collar it.
- **Only a finished visit teaches her.** It moves her memory of that method a third of the way to the time
  that it took, or to three times that for a vain search. Her bad memories of the other methods fade.
- **She improves at what she practices,** and at nothing else. Each of her first eight tries at a method
  makes it quicker. A visit takes the time that her practice has earned, and a little more if she has to
  try both sides.
- **Holes teach a side.** Each hole that she finds moves her a step toward its side, up to three steps, and
  so does her own cut if she has no favorite. She cuts and searches first on the side that she favors.
- With no favorite, she tries the side where she can see more holes. No two bees go for the same flower.
  Each summer's firstborn is bold enough to cut without searching first.
- **Neither colony dies out.** Each always has from 6 to 20 of the 26 bees, who hatch each spring with no
  practice and no side.
- A colony's share of next year's bees follows the young that it can rear on its nectar. In an empty nest
  a short tongue would cost 10 drops and a long one 17, but mites thrive in a crowd, so each bee in the
  nest adds a tenth. That keeps either colony from taking over.
- **Drinking more never costs a colony a bee** in that formula, if all else is equal.

### Plants and years

- **Every year starts from a thaw,** with no flower, hole or nectar. That includes the first, which only
  time has touched when you first see it.
- **A plant knows where it came from.** That's the first meadow, your sowing, a stray, or a seed of two
  parents, and only sowing changes it within a year.
- **All the seed goes to the wind.** Every flower has died before the seeds fly, however late it was sown,
  and every seedling comes from a seed that the wind put down.
- The wind drops most seeds near their mother. It only loses the share that a weevil eats, which is larger
  for whichever shape is commonest.
- **Each spring grows from seed.** A plot gets the seed that was waiting there, or else its seedling, which
  is within 1.5 mm of the depth midway between its parents'. Up to three strays blow in on bare plots.

### Sowing

- **A seed replaces what grew on its plot,** and touches no other. The new plant is yours, and starts with
  no visits, seeds or seedlings. The summer's figures don't change at the moment that you sow.
- The plant that you sow over still leaves the seed that it has set.
- Sowing on a seed, a shoot or a bud of the very same depth makes that plant yours in the same way, but
  doesn't set its growth back. Any other seed waits for spring if it's sown in the last five seconds of
  summer, or later.
- **No seed comes up from when the seeds fly until the thaw.**

### Collars

- The Collar button on a plant's card, or C while that card is open, puts a collar on or takes it off. It
  works while paused, on any number of plants, and on a plant that's still a seed, but not on bare ground.
  A card has the button just when it would work.
- **A collar shuts the side door.** While a plant wears one, it gains no hole and loses no drop by the side,
  even through a hole that it had, and a snip changes nothing. Its blossom only loses nectar to a bee who
  goes in by the front, or by dying.
- Bees still go in by its front, and it makes nectar and sets seed as any plant does. An old hole still
  counts as a hole, and can be robbed again once the collar is off.
- **Robbers pass a collar by.** From the next tick on, no bee is robbing that plant or on her way to. She
  picks her method as before, and learns nothing from a visit that she gives up.
- A bee who searches may still search a collared flower with no hole in vain, and so can learn to go back
  to the front.
- **A collar belongs to its plant.** Within a year only you can put one on or take it off, and that changes
  nothing else. Any sowing on its plot takes it off. A collared seed that's waiting for spring comes up
  collared, and every other plant starts its year with none.
- **No collar goes on in vain.** From when the seeds fly until the thaw, only a seed that you sowed can gain
  or lose one. So any that you put on then is still on in spring, unless you take it off or sow there again.

### Figures and accounts

- The figures count the latest plant to come up on each plot.
- The Almanac has an account of each past summer. It opens on the latest, and you can choose any other. It
  stays on the one that you're reading as more are added.
- **The books balance.** An account counts each dead blossom once, under its own shape, with all its seeds
  and drops. It's holed if it had any hole when it died, and otherwise whole. The shapes add up to the
  summer's seeds, and to the drops that were drunk by each route. A shape's seeds add up to those eaten,
  those crowded out and the seedlings whose mothers had that shape, and none of those is below zero. Seeds
  per blossom is to the nearest tenth, with halves rounded up.
- A seedling counts even if you sow on its plot.
- If a summer had at least five whole and five holed deep blossoms, the note that sums it up compares them.

### Aiming

- Watch takes the nearest bee. Any other tool acts on the plot whose green ring, lying seed, blossom or pods
  you see under the pointer, or else on the nearest plot within reach.
- All that's inside a green ring is that ring's, and where two overlap, the nearer middle wins. A near miss
  counts for a seed, and for the pods of a plant that has finished flowering.
- A plot's ring goes round its own blossom, or else its pods or stalk, or else its lying seed. On bare
  ground it goes where a blossom would be.
- A finger does just what a mouse does. A tap that opens a card does nothing else, even if one of the
  card's buttons comes up under it.

### Cards

- One card is open at a time, and it stays current. Its button, Escape or another card shuts it. Watching
  and inspecting change nothing in the meadow.
- A bee's card gives her tongue, the times that she remembers, her practice and her side. It also shuts when
  you take up another tool, or when the seeds fly.
- A plant's card belongs to the plot, so it stays open as you change tools and as years pass. It gives the
  plant's shape, depth, origin and collar, its blossom's drops and seeds, and each hole's side and maker.
- It adds up the seeds of all the plant's blossoms this summer, and their visits and drops by each route. A
  dry visit counts, but a vain search doesn't.
- Once the seeds have flown, it says how many seedlings came of the plant's own seed. Their plots are ringed
  in green, even one that you've since sown.
- A seed of yours that's waiting for spring is the plot's plant. A wild one only gets a line, under this
  year's plant or "Bare ground", which says that you can collar it in spring.

### The window

These hold in any window from 568×320 up, and on an upright phone from 360×640.

- The view keeps a watched bee and her flower clear of every panel. To do that it goes past the meadow's
  edge, and draws back if you zoom in too far for them to fit.
- As a plant's card opens, the view moves just as far as it must to bring the plant clear. Then it's yours
  to move, even past the meadow's edge to see what's under the card, and the arrows move it only to keep
  their ring in sight.
- In a low window a card scrolls, and on a phone the figures and the notes make way for it.
- The toolbar leaves the front row's nectar, holes and collars in sight, after a drag upward if need be.
  It goes below the meadow in a window that's at most 800 pixels wide or 480 high. A touch screen has larger
  buttons, so there that's 1200 wide or 760 high.

## What's proved, and what's only tested

    stet prove            # proves the claims
    stet test --scripts   # runs the tests, some of them in Chromium, and test/century.stet

The rules in bold are proved for every meadow, whatever you sow, snip or collar, and whenever you do. None
rests on a check at run time, though indexes and ranges are checked there wherever the compiler hasn't
proved them. The claims name the same constants as the code, so a number such as the 3 mm is held by the
tests.

The proofs cover the simulation, and not the page that shows it. They say what a tick or one of your acts
may do, if it doesn't panic, and not that anything ever happens. So it's only tested that seeds come up,
that flowers open and fill, and that bees pick them, reach them and feed. The same goes for which plants the
first meadow has, for the bees' being shared out by the formula, and for more nectar's ever winning more bees.

- A slow model, the clerk, keeps its own books by watching the meadow under random sowing, snipping and
  collaring. It checks that a card's figures and holes' makers are its own plant's, and how the seed that
  didn't come up is split between the weevil and crowding.
- The page's tests read its text and look at its picture. They try the cards and touch in 23 sizes of
  window, the toolbar in over 100, and aiming in three meadows all through the year. The page has only been
  run on Chromium's software GPU, and with its emulated touch screen.
- Samples of 3 to 200 meadows show that a side spreads in about four summers of five, that a dozen snips in
  early summer decide which, and that robbers alone leave a shallow meadow.
- Both trades and both shapes last a century, which test/century.stet checks in 40 meadows. In a trial of
  300, none ever lost its deep flowers, five had a summer with ten or fewer, and thirteen had one with no
  shallow flowers. In year 100, 299 had more than ten deep plants, 267 had more than ten shallow, and in 283
  robbers took 20% of the nectar or more.

The tests of the picture search the seeds for a meadow that shows what they need, so retuning the bees or
the plants shouldn't break them. Those that name one seed's figures, mostly seed 7's, would change.

## Limits

- Nothing is saved, so a reload starts the meadow afresh, and loses your sowing and the Almanac.
- The Almanac keeps 200 summers, and a stem shows up to ten pods.
- A bee may go hungry among collared flowers. One who would cut them all gets nothing.
- You can't make a seed wait for spring by sowing it on a shoot or bud of the same depth, however late.
- Only the keyboard can snip a wilting flower.
- A double click is two taps.
- A gray dot on the chart means either that there were few holes, or that no side had two thirds of them.

## Where the code is

It's all in site/src, apart from the century's script in test/ and the shared styles in site/style.css.

- **rules/** has the rules of a flower, a bee and a visit. Start with meadow.stet.
- **life/** moves the plants and bees through the year, on the CPU. Start with world.stet, whose parts are in
  world/. The claims in world/tick.stet quote the rules above, and conduct.stet says what they ask of a bee.
- **draw/** has the shaders, which cut every shape out of a flat quad. Start with scene.stet.
- **ui/** has the canvas, the tools and the panels, which app.stet puts together. Start with session.stet and
  stage.stet. aim.stet finds what's under the pointer, rings.stet marks it, and lens.stet moves the view.

A file's tests and styles are beside it, under the same name. Sowing, snipping and collars are each tested
under their own names, in life/world/ for the rule and in ui/ for the page. Tests share life/fixtures.tests
and helpers.tests. The spec functions, conduct.stet, life/clerk.tests and the tests' own geometry may look
like copies of the code that they check. Keep them apart from it, or one slip would change both.

The page uses Stet's look, icons, dialogs, toasts, shortcuts, data_table and gestures. It leaves out
extra/zoomable, which scales markup in a frame, because here the GPU's camera has to zoom and to chase a
bee. It has no tooltips either, since the hint above the toolbar works on a touch screen too.
