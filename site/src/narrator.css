.narrator {
  flex: none;
  display: grid;
  place-items: center;
  height: var(--strip-height);
  padding-inline: 1rem;
  text-align: center;
  background: #0a0815;
  border-block-start: 1px solid #f1cf7d44;
}

p { margin: 0; animation: appear 1.5s; text-wrap: balance }
em { display: block; font: italic clamp(1.05rem, 1.6vw, 1.45rem) / 1.2 var(--font-heading); color: var(--gold) }
span { display: block; margin-top: 0.2rem; font-size: 0.8rem; line-height: 1.3; color: var(--faded) }

.proclamation {
  position: absolute;
  inset: 42% 1rem auto;
  max-width: 17em;
  margin-inline: auto;
  font: italic clamp(1.25rem, 2.7vw, 2.6rem) / 1.25 var(--font-heading);
  text-align: center;
  color: var(--parchment);
  text-shadow: 0 2px 14px #000;
  pointer-events: none;
}

.finale { top: 17%; animation-duration: 4s }
small { display: block; font-size: 0.55em; color: inherit }
