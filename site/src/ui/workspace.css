.workspace {
  display: grid;
  gap: .6rem;
  grid-template: auto auto auto minmax(0, 1fr) / minmax(0, 1fr);
  height: calc(100dvh - var(--look-bars));
  margin-inline: auto;
  max-width: 100rem;
  min-height: 34rem;
  padding: .75rem clamp(.6rem, 2vw, 1.5rem) 1rem;
  width: 100%;
}

.title-bar, .step-bar { align-items: center; display: flex; gap: .5rem }
.step-bar { justify-content: space-between }

.title {
  background: none;
  border-color: transparent;
  box-shadow: none;
  flex: 1;
  font: 600 1.3rem var(--font-heading);
  margin-inline-start: -.4rem;
  min-width: 0;
  padding-inline: .4rem;
  text-align: left;
  text-overflow: ellipsis;
}

.title:hover { border-color: var(--border) }

.ordinal {
  border: 1px solid;
  border-radius: 50%;
  display: inline-grid;
  font-size: .75rem;
  height: 1.4rem;
  place-items: center;
  width: 1.4rem;
}

.ordinal.current { background: var(--primary); border: 0; color: var(--primary-foreground) }

.hint { max-width: none }
.step { margin: 0; min-height: 0; padding: 0 }
.halves { overflow: hidden }
.source { height: 100%; overflow-y: auto; padding: 1rem 1.5rem }

textarea.source {
  border: 0;
  border-radius: 0;
  display: block;
  field-sizing: fixed;
  font-size: 1.03rem;
  line-height: 2.15;
  max-height: none;
  outline-offset: -2px;
  resize: none;
  unicode-bidi: plaintext;
  width: 100%;
}

@media (max-width: 48rem) {
  .ordinal { display: none }
  .title { font-size: 1rem }
  .hint { font-size: .8rem }
  .source { padding: .5rem 1rem }
}
