.spines { flex: none; display: flex; justify-content: space-between; align-items: center; padding-inline: 1rem 0.5rem; border-bottom: 1px solid var(--border) }
.spines :global([role="tablist"]) { border: 0; box-shadow: none }
.pages { flex: 1; min-height: 9rem; margin: 0; padding: 0; overflow-y: auto; scrollbar-width: thin }
