@import "stet/look";

@palette { color: #e9b52c; gray: warm }

/* The colors that mean something are those of src/draw/colors.stet. */
:root {
  --shallow: #ffe066;
  --middling: #ff85ad;
  --deep: #8f84ff;
  --left: #45e6e0;
  --right: #ff3d94;
  --collar: #d8140a;
  --glass: rgb(16 32 30 / 0.88);
  --radius: 10px;
  --font-size: 14px;
  --font-heading: "Iowan Old Style", Palatino, Georgia, serif;
}

html, body { height: 100%; overflow: hidden; background: #10201e; }
canvas { position: fixed; inset: 0; width: 100%; height: 100%; touch-action: none; cursor: crosshair; }
.no-gpu { position: fixed; inset: 45% 0 auto; text-align: center; font-size: 1.3rem; }

.panel { background: var(--glass); border-radius: 14px; box-shadow: 0 2px 14px rgb(0 0 0 / 0.18); pointer-events: auto; }

.toolbar { position: fixed; inset: auto 0 8px; display: grid; justify-items: center; gap: 3px; pointer-events: none; }
.hint { margin: 0; padding: 0 10px; border-radius: 10px; background: rgb(16 32 30 / 0.55); text-align: center; }
.controls { display: flex; flex-wrap: wrap; justify-content: center; gap: 6px 10px; padding: 5px; }
.tool-sow_shallow svg { color: var(--shallow); }
.tool-sow_deep svg { color: var(--deep); }
.tool-snip svg { color: var(--left); }

.top { position: fixed; inset: 10px 10px auto; display: flex; align-items: start; justify-content: space-between; gap: 10px; pointer-events: none; }
.corner { display: flex; flex-direction: column; align-items: start; gap: 8px; max-height: calc(100dvh - var(--toolbar-height, 0px) - 20px); }
.records { display: flex; align-items: start; gap: 8px; }
.glance { width: 16rem; padding: 10px 10px 6px; }

.toasts { --toasts-inset: 138px 10px auto auto; width: 20.5rem; gap: 6px; font-size: 13px; }
.toast { padding: 6px 6px 6px 12px; border: 0; background: var(--glass); }

.shallow { color: var(--shallow); }
.middling { color: var(--middling); }
.deep { color: var(--deep); }
.short { color: #ff7a45; }
.long { color: #fff3d0; }
.sipped { color: #a9dd6e; }
.seedling { color: #7dff5c; }
.collar { color: #ff8a7a; }
.stolen { color: #ffa812; }
.left { color: var(--left); }
.right { color: var(--right); }

@media (max-width: 960px) {
  .glance { display: none; }
}

/* A touch screen's buttons are larger, so it runs out of room sooner. */
@media (max-width: 900px), (max-height: 480px), (pointer: coarse) and (max-width: 1000px) {
  .controls button { padding-inline: 8px; gap: 4px; font-size: 13px; }
}

/* A tablet has room to keep even the shortest labels a finger wide. */
@media (pointer: coarse) and (min-width: 801px) and (max-width: 1000px) and (min-height: 481px) {
  .controls .speeds button { padding-inline: 14px; }
}

/* The meadow makes way for those taller buttons, except in a low window, where they cover a little stem. */
@media (pointer: coarse) and (min-height: 481px) {
  main { --finger-room: 0.75rem; }
}

/* Here the tools only fit with their labels under their icons. */
@media (max-width: 479px), (min-width: 681px) and (max-width: 800px) {
  .controls .tools button { flex-direction: column; gap: 1px; height: auto; padding-block: 2px; font-size: 11px; line-height: 1.1; }
}

/* In a small window the toolbar goes below the meadow, where it can't hide the front row. */
@media (max-width: 800px), (max-height: 480px), (pointer: coarse) and (max-width: 1200px), (pointer: coarse) and (max-height: 760px) {
  main { --toolbar-height: calc(2.75rem + var(--finger-room, 0px)); }
  canvas { height: calc(100% - var(--toolbar-height)); }
  .toolbar { bottom: 0; }
  .hint { margin: 0 8px; font-size: 12px; }
  .controls { width: 100%; min-height: var(--toolbar-height); align-content: center; gap: 4px 8px; border-radius: 0; }
}

/* On a phone the toolbar takes two lines, and the figures make way for a card. */
@media (max-width: 680px) {
  main { --toolbar-height: calc(5.6rem + var(--finger-room, 0px)); }
  .top { flex-direction: column; align-items: stretch; gap: 6px; }
  main:has(.bee-card, .plant-card) :is(.records, .toasts) { display: none; }
  .corner { align-items: stretch; gap: 6px; }
  .toasts { --toasts-inset: 180px 10px auto 10px; width: auto; }
  .toast:not(:last-child) { display: none; }
}

/* Where there's width for it, a card keeps to the left, and leaves the meadow the rest. */
@media (min-width: 480px) and (max-width: 680px) {
  .corner:has(.bee-card, .plant-card) { align-self: start; }
}

@media (max-height: 480px) {
  .records, .hint, .toasts { display: none; }
}
