.spines { flex: none; margin: 0; padding-inline: 1rem }
.pages { flex: 1; min-height: 0; margin: 0; padding: 0; overflow-y: auto; scrollbar-width: thin }
