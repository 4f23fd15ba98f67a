.welcome {
  display: grid;
  grid-template-columns: repeat(auto-fit, minmax(min(20rem, 100%), 1fr));
  gap: 2rem 4rem;
  place-content: center;
  align-items: center;
  max-width: 58rem;
  min-height: 100dvh;
  margin-inline: auto;
  padding: 1.5rem;
}
.welcome :global(.scene) { width: 100% }
.welcome h1 { font-size: 2.25rem }
.welcome p { font-size: 1.1rem }

.refusal { width: min(30rem, 100%); margin: 12vh auto 0; text-align: center }
.refusal h1 { font-size: 1.35rem }
.refusal > * { margin-inline: auto }
