.account { display: grid; gap: 4px; grid-template-columns: minmax(0, 1fr); }
label { display: flex; align-items: center; gap: 8px; white-space: nowrap; }
select { width: auto; }
.account :global(:is(th, td)) { height: auto; padding: 1px 0 1px 8px; font-size: 13px; }
.account :global(:is(th, td):first-child) { padding-left: 0; }

/* The lines are in four groups: whole blossoms, holed ones, drops, and the fates of the seed. */
.account :global(tbody tr:not(:nth-child(3), :nth-child(6), :nth-child(8)) td) { border-bottom: 0; }
.account :global(tbody tr:is(:nth-child(2), :nth-child(3), :nth-child(5), :nth-child(6)) td:first-child) { padding-left: 10px; color: var(--muted-foreground); }
