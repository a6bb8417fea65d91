:global(.toasts) { --toasts-inset: 138px 10px auto auto; width: 20.5rem; gap: 6px; font-size: 13px; }
:global(.toast) { padding: 6px 6px 6px 12px; border: 0; background: var(--glass); }

/* A phone shows only the latest note, and none while a card is open. */
@media (max-width: 680px) {
  :global(.toasts) { --toasts-inset: 180px 10px auto 10px; width: auto; }
  :global(.toast:not(:last-child)), :global(.with-card .toasts) { display: none; }
}

@media (max-height: 480px) {
  :global(.toasts) { display: none; }
}
