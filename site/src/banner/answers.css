/* The buttons keep to the bottom corner, with room for any price, so that no words move them.
   They're centered in the height of the shortest banner, less its padding and borders. */
.answers {
  align-self: end;
  display: flex;
  align-items: center;
  gap: 0.3rem 0.5rem;
  min-height: calc(var(--strip-height) - 1rem - 2px);
}

.answers button { font-size: 0.85rem; color: white; background: #8c2b34 }
.answers button:first-child { min-width: 9.5rem; padding-inline: 0.25rem }

@media (max-width: 56rem) {
  .answers { flex-direction: column; align-items: stretch }
}
