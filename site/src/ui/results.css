.results {
  align-content: start;
  background: var(--muted);
  display: grid;
  gap: .6rem;
  grid-template-columns: minmax(0, 1fr);
  height: 100%;
  overflow-y: auto;
  padding: 0 1rem 1rem;
  position: relative;
}

header {
  background: var(--muted);
  height: max-content;
  max-height: 7rem;
  overflow-y: auto;
  padding-block: .8rem .4rem;
  position: sticky;
  top: 0;
  z-index: 1;
}

h2 { font-size: 1.05rem }
.to-check { background: var(--warning-soft); color: var(--warning); min-width: 2rem }
