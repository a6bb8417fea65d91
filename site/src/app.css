.top { position: fixed; inset: 10px 10px auto; display: flex; align-items: start; justify-content: space-between; gap: 10px; pointer-events: none; }
.corner { display: flex; flex-direction: column; align-items: start; gap: 8px; max-height: calc(100dvh - var(--toolbar-height) - 20px); }
.records { display: flex; align-items: start; gap: 8px; }
.glance { width: 16rem; padding: 10px 10px 6px; }

@media (max-width: 960px) {
  .glance { display: none; }
}

/* On a phone the panels go one above another, and the figures make way for a card. */
@media (max-width: 680px) {
  .top { flex-direction: column; align-items: stretch; gap: 6px; }
  .corner { align-items: stretch; gap: 6px; }
  .with-card .records { display: none; }

  /* Where there's width for it, a card keeps to the left, and leaves the meadow the rest. */
  @media (min-width: 480px) {
    .with-card .corner { align-self: start; }
  }
}

@media (max-height: 480px) {
  .records { display: none; }
}
