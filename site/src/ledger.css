p { margin: 0; padding: 0.5rem 1rem; font-size: 0.78rem; line-height: 1.25; color: var(--faded) }
.ledger { margin-inline: 0.5rem; border: 0; font-size: 0.85rem }
.ledger :global(td), .ledger :global(th) { padding-inline: 0.4rem; background: var(--background) }
small { display: block; font-size: 0.7rem; line-height: 1.25; white-space: normal; color: var(--faded) }
.heirloom { color: var(--gold) }
