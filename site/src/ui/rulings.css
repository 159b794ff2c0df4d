.remark {
  align-items: center;
  color: var(--muted-foreground);
  display: flex;
  flex-wrap: wrap;
  font-size: .82rem;
  font-weight: 400;
  gap: .3rem .45rem;
  max-width: none;
}

.remark.locked { color: var(--primary-text); flex-wrap: nowrap }

.passage, .shared-task { background: var(--tint); border-radius: 8px; display: grid; gap: .3rem; padding: .7rem .9rem }
aside strong { color: var(--ink) }
aside .badge { background: var(--card) }

.segmented { flex-wrap: wrap; justify-self: start }

.answers { display: flex; flex-wrap: wrap; gap: .4rem }

.answers button {
  align-items: baseline;
  border: 1px solid var(--border);
  border-radius: 1.1rem;
  display: flex;
  gap: .4rem;
  padding-block: .2rem;
  padding-inline: .3rem .8rem;
}

.answers button:hover { border-color: var(--success) }

.answers [aria-pressed="true"] {
  background: var(--success);
  border-color: var(--success);
  color: var(--card);
}

.clue { background: var(--tint); border-radius: 5px; color: var(--ink); padding: 0 .5rem }
