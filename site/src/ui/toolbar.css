/*
A window gets one place for its toolbar and one kind of button, each from the first row that fits it.
A touch screen's buttons are larger, so it runs out of room sooner.

  Place                  With a mouse                  On a touch screen
  below, on two lines    up to 680 wide                the same
  below, on one line     up to 800 wide or 480 high    up to 1200 wide or 760 high
  floating               any other                     any other

  Buttons                With a mouse                  On a touch screen
  stacked                up to 479 wide, or 681-800    the same
  narrow                 up to 900 wide or 480 high    up to 1000 wide or 480 high
  full                   any other                     any other

Each half of this file starts with its last row, and a query inside another only refines that one.
*/

/* ## Its place */

/* Floating over the meadow. The meadow and the cards leave it --toolbar-height of the window. */
:global(main) { --toolbar-height: 0px; }
.toolbar { position: fixed; inset: auto 0 8px; display: grid; justify-items: center; gap: 3px; pointer-events: none; }
.hint { margin: 0; padding: 0 10px; border-radius: 10px; background: rgb(16 32 30 / 0.55); text-align: center; }
.controls { display: flex; flex-wrap: wrap; justify-content: center; gap: 6px 10px; padding: 5px; }

/* Below the meadow, where it can't hide the front row. */
@media (max-width: 800px), (max-height: 480px), (pointer: coarse) and (max-width: 1200px), (pointer: coarse) and (max-height: 760px) {
  :global(main) { --toolbar-height: 2.75rem; }
  .toolbar { bottom: 0; }
  .hint { margin: 0 8px; font-size: 12px; }
  .controls { width: 100%; min-height: var(--toolbar-height); align-content: center; gap: 4px 8px; border-radius: 0; }

  /* On two lines. */
  @media (max-width: 680px) {
    :global(main) { --toolbar-height: 5.6rem; }
  }

  /* A touch screen's taller buttons get more room, on one line or two. */
  @media (pointer: coarse) and (min-height: 481px) {
    :global(main) { --toolbar-height: 3.5rem; }
    @media (max-width: 680px) {
      :global(main) { --toolbar-height: 6.35rem; }
    }
  }

  /* A low window has none to spare, so there they cover a little stem, and there's no hint. */
  @media (max-height: 480px) {
    .hint { display: none; }
  }
}

/* ## Its buttons */

/* Full, as the look makes them. */
.tool-sow_shallow :global(svg) { color: var(--shallow); }
.tool-sow_deep :global(svg) { color: var(--deep); }
.tool-snip :global(svg) { color: var(--left); }

/* Narrow. */
@media (max-width: 900px), (max-height: 480px), (pointer: coarse) and (max-width: 1000px) {
  .controls :global(button) { padding-inline: 8px; gap: 4px; font-size: 13px; }

  /* Stacked, where the tools only fit with their labels under their icons. */
  @media (max-width: 479px), (min-width: 681px) and (max-width: 800px) {
    .controls .tools button { flex-direction: column; gap: 1px; height: auto; padding-block: 2px; font-size: 11px; line-height: 1.1; }
  }

  /* A tablet has room to keep even the shortest labels a finger wide. */
  @media (pointer: coarse) and (min-width: 801px) and (min-height: 481px) {
    .controls .speeds button { padding-inline: 14px; }
  }
}
