# The Side Door

A mountain meadow, drawn in the browser by WebGPU. Long-tongued bumblebees go into its deep flowers
by the front, and pollinate them. Short-tongued ones can't reach all the nectar, so one of them bites a
hole in the side, and others learn to use it. They even pick up the side that it's on, so most
summers turn out left-handed or right-handed. A year takes a minute and a half, and each summer grows
from the seed that the last one set. Left alone, robbers multiply at first, and take half the nectar.
Then flowers of a new, middling depth appear, and by year 40 the meadow has found a balance that lasts
out the century. On average it has 24 shallow plants, 25 middling and 37 deep, 16 of its 26 bees have
short tongues, and robbers take 31% of the nectar.

You can:
- **Sow** shallow or deep flowers, by tapping or dragging. A seed replaces what grew there.
- **Watch** a bee, and see her tongue, the times that she remembers, her practice and her side.
- **Snip** a hole yourself. A dozen in early summer will set the fashion.
- **Inspect** a plant, and see where it came from, who has visited it and what came of its seed.
- **Collar** a plant from its card, so that it can't be robbed, and compare it with its bare neighbors.
- Pause, or run at up to ten times the speed, and read each past summer's account in the **Almanac**.
- Scroll or pinch to zoom. The **Guide** explains the colors and lists the keys.
- Do it all by keyboard. The arrows aim a tool or move the view, U uses the tool, C collars the
  plant whose card is open, and = and - zoom.

To run it:

    stet run     # serves it at http://127.0.0.1:8080, where ?seed=7 always gives the same meadow
    stet test    # runs the tests, some of them in Chromium. Add --scripts for test/century.stet
    stet prove   # proves the claims

## The rules

These are proved for every meadow, whatever you sow, snip or collar, and whenever you do. Time passes in
ticks, 60 to a second.
- **There's one supply of nectar.** Every drop made in a summer is in a flower, has been drunk, or
  dried up when its flower died. A bee gains just what the flower loses: all of it through a hole, and
  by the front only what her tongue reaches. Her drops are counted under the route that they came by.
  No visit or snip makes any.
- **Side visits never pollinate.** They neither leave pollen nor pick it up, and a flower only gains
  seed when a bee finishes going in by its front.
- **A bee carries the pollen of the last flower that she entered,** even a dry one. It sets seed in the
  next if that's on another plot, is within 3 mm of the same depth, and has room for more, and never
  otherwise. The pollen's flower is the father.
- **A hole stays until its flower dies,** which it only does by wilting or by being sown over. Every
  flower has died before the seeds fly, however late it was sown, so none is cut short as the year turns.
- **Holes come from cuts and snips.** Each finished cut, and each snip of a flower with no collar,
  leaves a hole on its own flower and side, and nothing else makes one.
- **A collar shuts the side door.** While a plant wears one, it gains no hole and loses no drop by the
  side, even through a hole that it had, and a snip changes nothing. Its blossom only loses nectar to a
  bee who goes in by the front, or by dying. From the next tick on, no bee is robbing it or on her way to.
- **A collar belongs to its plant.** Putting one on or taking it off changes nothing else. Within a year
  only you can do either, and sowing takes it off. The first meadow has none. A collared seed that's
  waiting for spring keeps its collar, and every other plant starts the year with none. So a wild seed
  comes up with no collar, even on a collared plant's plot. From when the seeds fly until the thaw, only
  a seed that you sowed can gain or lose one, so any that you put on then is still on in spring, unless you
  take it off or sow there again.
- **A bee picks her method by her own tongue and remembered times.** She takes the one that would get
  the most nectar for her time from a full flower of that depth. In a tie she'd rather go in than search,
  and search than cut. But she never cuts a flower that she could empty from the front.
- **She never cuts a flower that has a hole,** or searches it in vain. If you snip a flower while she's
  doing either, she starts over and uses your hole, unless you then collar it.
- **She improves at what she practices,** and at nothing else. Each of her first eight tries at a
  method makes it quicker. A visit takes the time that her practice has earned, and a little more if she
  has to try both sides.
- **She remembers how long it took.** A finished visit moves her memory of that method a third of the
  way to the time that it took, or to three times that for a vain search. Bad memories of the other
  methods fade. Only a finished visit changes her times, her practice or her side.
- **Holes teach a side.** Each hole that she finds moves her a step toward its side, up to three steps,
  and so does her own cut if she has no favorite. She cuts and searches first on the side that she favors.
- **Seedlings come from seed.** Each spring's plant grows from a seed that last summer's flowers set,
  and is within 1.5 mm of the depth midway between its parents'. The exceptions are up to three strays,
  and any seed that hadn't yet come up, such as one that you sowed late.
- **All the seed goes to the wind,** and every seedling comes from a seed that the wind put down. It's
  its plot's plant next spring, unless another seed is waiting to come up there.
- **Neither colony dies out.** Each always has from 6 to 20 of the 26 bees, who hatch with no practice
  and no side.
- **Drinking more never costs a colony a bee** in the formula that shares out next year's bees, if all
  else is equal.
- **The first meadow is like any other.** It starts from a thaw, with no flower, hole or nectar and with
  new bees, and only time has touched it when you first see it.
- **Sowing changes none of the summer's figures** at the moment that you sow, and touches no other plot.
- **The books balance.** When a summer's account is written, it counts each dead blossom once, under its
  own shape, as whole or holed, and with all its seeds and drops. The shapes add up to the summer's seeds
  and to the drops that the bees drank by each route. A shape's seeds add up to those eaten, those crowded
  out and its seedlings, which are the ones whose mothers had that shape. None of those is below zero.
  Seeds per blossom is to the nearest tenth, with halves rounded up.
- **A plant knows where it came from:** the first meadow, your sowing, a stray, or a seed of two parents.
  Only sowing changes that within a year, and what you sow starts with no visits, seeds or seedlings.

The proofs cover the simulation (`World`, in life/world.stet), and not the page that shows it. They say
what a tick, a sowing, a snip or a collar may do, if it doesn't panic, and not that anything ever happens.
So these are only tested:
- That seeds come up, that flowers open and fill with nectar, and that bees find them, reach them and feed.
- Which flower a bee picks, that no two pick the same, and which side she tries with no favorite.
- That bees still go in by a collared flower's front, and that it's robbed again once the collar is off.
- Which plants the first meadow starts with.
- What the wind does with the seed: where it lands, and that only the weevil's share is lost, whatever
  its depth or plot.
- That the bees are shared out by that formula, from each colony's own nectar and size, and that
  drinking more can win a colony more bees.
- That a card's visits, drops, seeds, seedlings and holes' makers are its own plant's, and how the seed
  that didn't come up is split between the weevil and crowding. A slow model that only watches the
  meadow checks these and the accounts, under random sowing, snipping and collaring.
- That inspecting and watching change nothing, by finger, mouse or keyboard, and that some seeds give the
  meadows that they did before there were cards or collars.
- That a finger does just what a mouse does, whichever of a card's buttons comes up under it, in 23 sizes of
  window, and that a touch screen's toolbar leaves the front row in sight, in over 100.
- That each tool takes every pod, lying seed and green ring for its own plot, and that the white ring is
  round that plot's plant or seed, in three meadows at moments all through the year.
- That a card has a Collar button just when it would work.
- The figures, the cards, the almanac and the field notes, and that the page aims your taps, drags and keys at the
  right plot and draws the world.
- That no panel hides a watched bee: at every flower and every speed, in 23 sizes of window. Nor
  does one hide a plant as its card opens: at every plot and three zooms, in the same windows.
- What comes of it all, in samples of 3 to 200 meadows: that a side spreads in about four summers of
  five, that your snips decide which, and that robbers alone leave a shallow meadow.
- That both trades and both shapes last a century. Of 300 untouched meadows, none ever lost its deep
  flowers, and five had a summer with ten or fewer. In year 100, 299 had more than ten deep plants, 267
  had more than ten shallow, and in 283 robbers took 20% of the nectar or more. Thirteen had at some
  time had a summer with no shallow flowers. test/century.stet checks 40 meadows.

No rule rests on a check at run time, though indexes and ranges are checked there wherever the compiler
hasn't proved them. The claims name the same constants as the code, so a number such as the 3 mm is
held by the tests.

The page's tests read its text, and look in the picture for flowers, nectar, tongues, holes, collars,
pods, bees, trails, ripples, crumbs, pollen, seeds and snow. They search the seeds for a meadow that shows
what they need, so retuning the bees or the plants shouldn't break them. The tests of cards,
taps, collars and accounts do name seed 7's figures, and so would change. It has only been run on Chromium's
software GPU, and with its emulated touch screen.

A few rules are this world's own. Pollen takes only between flowers of about the same depth.
A colony's share of next year's bees follows the young that it can rear on its nectar. In an empty nest
a short tongue would cost 10 drops and a long one 17. But mites thrive in a crowded nest, so each of
its bees adds a tenth to that. This keeps either colony from taking over, and so the deep flowers keep
their pollinators. A weevil eats more of whichever seed is commonest, and up to three stray seeds blow
in each spring. Each summer's firstborn bee is bold enough to cut without searching first. A bee with
no favorite side tries the one where she can see more holes. Skills and sides aren't inherited.
A bee may cut a flower whose top drops she could reach, if she can't reach them all.

A tool acts on the plot whose green ring, lying seed, blossom or pods you see under the pointer, or else on
the nearest plot. All that's inside a green ring is that ring's, and where two overlap, the nearer middle
wins. A near miss counts for a seed, and for the pods of a plant that has finished flowering.
A tap that opens a card does nothing else, even if one of the card's buttons comes up under your finger.

The view keeps a watched bee and her flower clear of every panel, in any window from 568×320 up and on
an upright phone from 360×640. To do that it goes past the meadow's edge, and draws back if you zoom in
too far for them to fit. In a low window her card scrolls.

In all those windows the toolbar leaves the front row's nectar, holes and collars in sight, after a drag
upward if need be. In a small one it goes below the meadow. A touch screen has larger buttons, so there it
does that in any window that's at most 1200 pixels wide or 760 high.

A seed that's sown in the last five seconds of summer, or later, waits for spring, unless it's sown on a
shoot or bud of the same depth. A plant that you sow over still leaves the seed that it has set. The figures
count the latest plant to come up on each plot.

## A plant's card

Inspect, on key 5, aims as sowing does. Its white ring goes round the plot's own blossom, or else its pods
or stalk, or else its lying seed, and on bare ground where a blossom would be. It opens a card, which stays
current and gives:
- The plant's shape, its depth and its origin: the first meadow, your sowing, a stray, or a seed, with
  its parents' depths.
- Whether it wears a collar.
- Its blossom's drops and seeds, and each hole's side and maker.
- Its seeds this summer, and its visits and drops by the front and by the side, over all its blossoms.
  A dry visit counts, but a vain search doesn't.
- Once the seeds have flown, how many seedlings came of its own seed. Their plots are ringed in green, even one
  that you've since sown.

The card belongs to the plot, so it stays open as you change tools and as years pass. Its button,
Escape or a bee's card shuts it. A seed of yours that's waiting for spring is the plot's plant. A wild
one gets a line under this year's plant, or under "Bare ground", until the thaw.

A plant that you sow starts from nothing, and gets no credit for the seed of the one that it replaced.
Sowing on a seed, a shoot or a bud of the very same depth doesn't set its growth back, but it too
becomes yours and starts from nothing.

As the card opens, the view moves just as far as it must to bring the plant clear of every panel. Then
it's yours to move, and while the card is open it can go far enough past the meadow's edge to show
what's under the card. The arrows move it only to keep their ring in sight. On a phone the figures and
the notes make way for the card, as they do for a bee's.

## Collars

The Collar button on a plant's card, or the C key while that card is open, puts a collar on the plant or
takes it off. It works while paused, on any number of plants, and on a plant that's still a seed.
"Bare ground" has no plant to collar, even once a wild seed has landed there. The collar is drawn as a red
band round the base of each blossom.

From when the seeds fly until the thaw, only a seed that you sowed can gain or lose a collar. Any other card
then has no Collar button, and C does nothing, though a plant that was collared still says so. The line
about a wild seed tells you that you can collar it in spring.

While a plant wears one, no bee drinks from it by the side or cuts it, and your snip does nothing to it.
Bees still go in by its front, and it makes nectar and sets seed as any other plant does. A hole that it
had already is shut, but is still there. So its blossom counts as holed, and can be robbed through that
hole once the collar is off.

A collar doesn't change how a bee picks her method. If she would cut the flower or use its hole, she
passes it by. If you collar it while she's on her way or at work, she gives up, and learns nothing from
it. A bee who searches may still search a whole one in vain, as she would any whole flower, and so can
learn to go back to the front. One who would cut every flower in the meadow gets nothing if you collar
them all.

The collar belongs to the plant. It goes when you sow on that plot, even with the same seed, and when the
plant is gone in spring. Seedlings don't inherit it, but a collared seed that's waiting for spring comes
up collared.

## A summer's account

The Almanac opens on the latest summer, and you can choose any other that it keeps. It stays on that
one as more are added. For each shape, the account gives its whole and holed blossoms, with their seeds and seeds per blossom, the drops that were
drunk by each route, and how much seed was eaten by the weevil, was crowded out or became seedlings.

A blossom is counted when it dies, whether it wilts or you sow over it. It's holed if it then has any
hole, and all its seeds go with it, even those set before the hole. Seed and seedlings go under their
mother's shape, and a seedling counts even if you sow on its plot. Seeds per blossom has one decimal,
with halves rounded up. If a summer had at least five whole and five holed deep blossoms, the note that
sums it up compares them.

## Limits

Nothing is saved, so a reload starts the meadow afresh, and loses your sowing and the almanac. The
almanac keeps 200 summers, and a stem shows up to ten pods.
- A bee may go hungry among collared flowers.
- Sowing on a shoot or bud of the same depth keeps it growing, however late, so it doesn't wait for spring.
- Only the keyboard can snip a wilting flower.
- A double click is two taps.
- A gray dot on the chart means few holes, or no side with two thirds.

## The code

It's all in site/src, apart from the century's script in test/.
- **rules/** has the rules of a flower, a bee and a visit. Start with meadow.stet.
- **life/** moves the plants and bees through the year, on the CPU. Start with world.stet.
  conduct.stet says what the claims ask of a bee from one tick to the next. account.stet adds up a
  summer, and biography.stet one plant's share of it.
- **draw/** has the shaders, which cut every shape out of a flat quad. Start with scene.stet.
- **ui/** has the canvas, the tools and the panels, which app.stet puts together. lens.stet moves the
  view, and clearing.stet finds it room between the panels.

The page uses Stet's look, icons, dialogs, toasts, shortcuts, data_table and gestures. It leaves out
extra/zoomable, which scales markup in a frame, because here the GPU's camera has to zoom and to chase a
bee. It has no tooltips either, since the hint above the toolbar works on a touch screen too.
