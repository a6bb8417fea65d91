.bee-card { width: 19rem; min-height: 0; padding: 8px 12px 10px; display: flex; flex-direction: column; gap: 3px; font-size: 13px; }
header { display: flex; align-items: center; gap: 8px; }
header button { margin-left: auto; }

/* In a low window this scrolls, while her name and the button that closes her card stay put. */
.mind { display: grid; gap: 3px; overflow-y: auto; scrollbar-width: thin; }

h2 { margin: 0; font-size: 1.25rem; }
p { margin: 0; }
.doing { color: var(--shallow); }
.caption { display: flex; justify-content: space-between; font-size: 11px; color: var(--muted-foreground); }

.memory { display: grid; grid-template-columns: 4.6rem 1fr 2.4rem auto; gap: 6px; align-items: center; }
.memory:not(.chosen) { opacity: 0.7; }
.track { height: 6px; border-radius: 3px; background: rgb(255 255 255 / 0.14); }
.track span { display: block; height: 100%; border-radius: inherit; background: white; transition: width 0.4s; }
.chosen .track span { background: var(--shallow); }

.leaning { display: flex; justify-content: space-between; align-items: center; }
.pips { display: flex; gap: 2px; }
i { width: 5px; height: 9px; border-radius: 2px; background: rgb(255 255 255 / 0.16); }
.leaning i { width: 12px; }
.lit { background: white; }
.left { background: var(--left); }
.right { background: var(--right); }

@media (max-width: 479px) {
  .bee-card { width: auto; }
}
