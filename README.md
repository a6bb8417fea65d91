# The Side Door

A mountain meadow, drawn in the browser by WebGPU. Long-tongued bumblebees go into its deep flowers
by the front, and pollinate them. Short-tongued ones can't reach the nectar, so one of them bites a
hole in the side, and others learn to use it. They even pick up the side that it's on, so most
summers turn out left-handed or right-handed. A year takes a minute and a half, and each summer grows
from the seed that the last one set. Left alone, robbers tend to multiply, and flowers of a new,
middling depth often appear.

You can:
- **Sow** shallow or deep flowers, by tapping or dragging. A seed replaces what grew there.
- **Watch** a bee, and see her tongue, the times that she remembers, her practice and her side.
- **Snip** a hole yourself. A dozen in early summer will set the fashion.
- Pause, or run at up to ten times the speed, and read past summers in the **Almanac**.
- Scroll or pinch to zoom. The **Guide** explains the colors and lists the keys.

To run it:

    stet run     # serves it at http://127.0.0.1:8080, where ?seed=7 always gives the same meadow
    stet test    # runs the tests, some of them in Chromium
    stet prove   # proves the claims

## The rules

These are proved, of the whole-number rules in site/src/rules:
- **There's one supply of nectar.** Every drop made in a summer is in a flower, has been drunk, or
  dried up when its flower died. A bee gains just what the flower loses: all of it through a hole, and
  by the front only what her tongue reaches.
- **Side visits never pollinate.** They neither leave pollen nor pick it up, and a flower that nobody
  has entered has no seed.
- **A hole stays until its flower dies.** No visit, snip, opening or drop of nectar closes one, and one
  flower's death leaves the others as they were.
- **A bee picks her method by her own tongue and remembered times.** Given a flower's depth, she takes
  the method that promises the most nectar for her time, except that she never cuts a flower that she
  could empty from the front. If she comes to cut and finds a hole, she uses it.
- **She improves at what she practices,** and at nothing else. Each of her first eight tries at a
  method makes it quicker.
- **Holes teach a side.** Each hole that she finds moves her a step toward its side, up to three steps,
  and she cuts on the side that she favors.
- **Seedlings come from seed.** Apart from strays and what you sow, each is the child of a seed that
  landed on its plot, and is within 1.5 mm of the depth midway between its parents'.
- **Neither colony dies out.** Each is allotted from 6 to 20 of the 26 bees.

Everything that drives those rules is only tested. That includes flight and the choice of flower, that
a bee carries out her plan and learns from each visit, that she carries pollen from one flower to the
next, that every flower has died before the year turns, where seeds land, and the hatching of the
allotted bees. So is what comes of it all, in a few sample meadows: that a side spreads, that robbers
alone leave a shallow meadow, and that both shapes last ten years. Over several decades the deep
flowers can dwindle to almost none, until you sow more.

The page's tests read its text, and look in the picture for flowers, nectar, tongues, holes, pods,
bees, trails, ripples, seeds and the snow on the ground. Falling snow, crumbs and bursts of pollen have
only been looked at. It has only been run on Chromium's software GPU.

A few rules are this world's own. Pollen takes only between flowers within 3 mm of each other's depth.
A colony's share of next year's bees follows its nectar, and long tongues cost more to rear. A weevil
eats more of whichever seed is commonest, and up to three stray seeds blow in each spring. Each
summer's firstborn bee is bold enough to cut without searching first. A bee with no favorite side tries
the one where she can see more holes. Skills and sides aren't inherited.

## The code

It's all in site/src.
- **rules/** has the proved rules. Start with meadow.stet.
- **life/** moves the plants and bees through the year, on the CPU. Start with world.stet.
- **draw/** has the shaders, which cut every shape out of a flat quad. Start with scene.stet.
- **ui/** has the canvas, the tools and the panels, which app.stet puts together.

The page uses Stet's look, icons, dialogs, toasts, shortcuts, data_table and gestures. It leaves out
extra/zoomable, which scales markup in a frame, because here the GPU's camera has to zoom and to chase a
bee. It has no tooltips either, since the hint above the toolbar works on a touch screen too.
