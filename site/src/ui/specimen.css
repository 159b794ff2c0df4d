@media (min-width: 48rem) {
  figure { align-items: center; display: flex; gap: .9rem; margin: .8rem 0 0 }
}

.typed { background: light-dark(#dcf3d0, #24402c); border-radius: 14px 14px 14px 2px; padding: .6rem .9rem }
.read { padding: .7rem .9rem }

ol { display: flex; flex-wrap: wrap; gap: .3rem; list-style: none; margin: .4rem 0 0; padding: 0 }
li { align-items: baseline; border-radius: 1rem; display: flex; gap: .35rem; margin: 0; padding-block: .15rem; padding-inline: .25rem .6rem }
.right { background: var(--success); color: var(--card) }
