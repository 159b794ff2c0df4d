.preview { font-size: 1.03rem; line-height: 2.15; outline: none; overflow-wrap: anywhere }
p { margin: 0; max-width: none; text-align: start; text-wrap: wrap }
p.after-blank:not(:first-child) { margin-top: 1rem }

.run {
  -webkit-box-decoration-break: clone;
  border-radius: 4px;
  box-decoration-break: clone;
  margin-inline-end: .45em;
  padding-block: .22em;
  padding-inline: .3em;
  transition: background-color .2s;
}

/* An option wraps as a whole, so that its flag isn't left at the end of a line. */
.run[data-piece="option"] { display: inline-block; line-height: 1.6; padding-block: 0 }
.run:has(.flag) { padding-inline-start: 0 }
.run.lit { background: var(--tint) }
.run[data-piece="note"] { color: var(--muted-foreground) }
.run[data-piece="task"], .run[data-piece="rest_of_task"] { color: var(--ink); font-weight: 600 }
.run.pointed-out { animation: point-out 1.8s ease-in }
@keyframes point-out { from { box-shadow: 0 0 0 3px var(--ink) } }
.opening { white-space: nowrap }
.label { color: var(--ink); font-weight: 600 }

/* A flag is a slim bar, with room around it for a pointer to catch. */
.flag {
  all: unset;
  cursor: grab;
  display: inline-block;
  height: 1.6em;
  margin-top: -.15em;
  padding-inline: 6px;
  margin-inline-start: -6px;
  touch-action: none;
  vertical-align: middle;
}

.flag::before {
  background: var(--ink);
  border-radius: 3px;
  content: "";
  display: block;
  height: 100%;
  opacity: .3;
  width: 6px;
}

.lit .flag::before, .flag:hover::before, .flag:focus::before { opacity: 1 }
.flag:hover::before { scale: 1.3 1.15 }
.flag:focus-visible::before { outline: 2px solid var(--foreground); outline-offset: 1px }

.word { border-radius: 2px; cursor: pointer; scroll-margin-block: 30vh }
.preview:not(.dragging) .word:hover, .word.crossed { background: color-mix(in oklab, var(--ink) 28%, transparent) }
.word.aimed { box-shadow: -3px 0 0 var(--foreground) }
.word.aimed:dir(rtl) { box-shadow: 3px 0 0 var(--foreground) }
.dragging, .dragging .word { cursor: grabbing; user-select: none }
