article {
  background: var(--card);
  border: 1px solid var(--border);
  border-radius: 8px;
  display: grid;
  gap: .55rem;
  padding: .65rem .8rem;
  scroll-margin-block: 4rem 1rem;
}

article.held { border-color: color-mix(in oklab, var(--warning) 60%, transparent) }

.asking { align-items: baseline; display: flex; gap: .6rem }
.stem { font-size: 1rem; max-width: none }

.name {
  background: var(--tint);
  border-radius: 6px;
  color: var(--ink);
  flex: none;
  font-weight: 700;
  justify-content: center;
  min-width: 1.9rem;
  padding: .2rem .4rem;
  text-align: center;
}

.options { display: flex; flex-wrap: wrap; gap: .4rem 1.2rem; list-style: none; margin: 0; padding: 0 }
.options li { align-items: baseline; display: flex; gap: .4rem; margin: 0 }

.task { color: var(--ink); font-size: .85rem }
