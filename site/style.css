/* What the whole page shares. Each view's own rules are in the .css file beside it. */
@import "stet/look";

@palette { color: #e9b52c; gray: warm }

/* The colors that mean something are those of src/draw/colors.stet. */
:root {
  --shallow: #ffe066;
  --middling: #ff85ad;
  --deep: #8f84ff;
  --left: #45e6e0;
  --right: #ff3d94;
  --collar: #d8140a;
  --glass: rgb(16 32 30 / 0.88);
  --radius: 10px;
  --font-size: 14px;
  --font-heading: "Iowan Old Style", Palatino, Georgia, serif;
}

html, body { height: 100%; overflow: hidden; background: #10201e; }

.panel { background: var(--glass); border-radius: 14px; box-shadow: 0 2px 14px rgb(0 0 0 / 0.18); pointer-events: auto; }

.shallow { color: var(--shallow); }
.middling { color: var(--middling); }
.deep { color: var(--deep); }
.short { color: #ff7a45; }
.long { color: #fff3d0; }
.sipped { color: #a9dd6e; }
.seedling { color: #7dff5c; }
.collar { color: #ff8a7a; }
.stolen { color: #ffa812; }
.left { color: var(--left); }
.right { color: var(--right); }
