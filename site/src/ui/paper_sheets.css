header {
  align-items: center;
  border-bottom: 3px double;
  display: flex;
  gap: 1rem;
  justify-content: space-between;
  padding-bottom: .6rem;
}

h2 { font: 600 1.35rem var(--font-heading); margin: 0 }
h3 { font-size: .9rem; margin: 0 0 .3rem }
p { margin: 0; max-width: none }
ol { list-style: none; margin: 0; padding: 0 }
li { align-items: baseline; display: flex; gap: .45rem; margin: 0 }

.paper { font-size: .98rem }
.stamp { display: grid; flex: none; text-align: end }

.name-line {
  border-bottom: 1px dotted;
  color: var(--muted-foreground);
  display: flex;
  justify-content: space-between;
  margin-top: 1.2rem;
}

/* One box holds a passage and its questions, to show where they end. */
.boxed {
  border: 1px solid var(--muted-foreground);
  border-radius: 6px;
  break-inside: avoid;
  margin: 1.5rem -.75rem 0;
  padding: .7rem .75rem 1rem;
}

/* A rule under a task's questions shows where they end. */
.tasked { border-bottom: 1px solid var(--border); margin-top: 1.25rem; padding-bottom: .9rem }
.task { break-after: avoid; break-inside: avoid; font-weight: 600 }
.task h3 { font-size: .98rem; margin: 0 }
.task h3 > span { font-weight: 400 }

.item {
  align-items: baseline;
  break-inside: avoid;
  display: grid;
  grid-template-columns: 2rem minmax(0, 1fr);
  margin-top: 1.25rem;
  row-gap: .35rem;
}

.item ol { display: flex; flex-wrap: wrap; gap: .35rem 1.6rem; grid-column: 2 }

.key { break-inside: avoid }
.key li { margin-top: .55rem }
.key .numeral { flex: none; width: 1.6rem }

@media print {
  .paper { padding-inline: .8rem }
  .paper + .paper { break-before: page }
  .key + .key { margin-top: 2rem }
  .key ol { columns: 2 }
  .key li { break-inside: avoid; margin: 0; padding-top: .4rem }
}
