.caption { color: var(--muted-foreground); display: block; padding: .35rem .6rem }
.swatch { background: var(--ink); border-radius: 3px; height: 1.1em; width: 6px }
