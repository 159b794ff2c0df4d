.hold {
  background: var(--warning-soft);
  border-radius: 6px;
  max-width: none;
  padding: .45rem .7rem;
}

strong { color: var(--warning) }

.rival { color: var(--muted-foreground); display: block; white-space: normal }
