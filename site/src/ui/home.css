.hero {
  align-items: center;
  display: grid;
  gap: 2rem 3.5rem;
  grid-template-columns: repeat(auto-fit, minmax(min(24rem, 100%), 1fr));
  padding-block: 1rem;
}

h1 { font-size: clamp(1.9rem, 3.4vw, 2.7rem); line-height: 1.12 }
.motto { color: var(--primary-text); font-size: 1.25rem }
.lead { color: var(--muted-foreground); font-size: 1.05rem; line-height: 1.55 }

.paste { display: grid; gap: 1rem; padding: 1.25rem }
form { max-width: none }

textarea {
  field-sizing: fixed;
  height: 19rem;
  line-height: 1.7;
  max-height: none;
  unicode-bidi: plaintext;
}

.samples { border-top: 1px solid var(--border); padding-top: 1rem }

@media (max-width: 40rem) {
  textarea { height: 10rem }
}
