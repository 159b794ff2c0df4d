.questions { background: var(--background); padding: 1rem }
.badge { background: var(--tint); color: var(--ink); margin-inline-end: .3rem }

.held-back { background: var(--warning-soft); border: 0; border-radius: 10px; padding: .2rem 1rem }
summary { color: var(--warning) }
.task { color: var(--muted-foreground); font-size: .85rem }
