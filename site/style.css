@import "stet/look";

@palette { color: #0f6b6b; gray: warm }

:root {
  --arabic: "Noto Naskh Arabic", "Geeza Pro", "Segoe UI", Tahoma;
  --font-heading: "Iowan Old Style", "Palatino Linotype", Georgia, var(--arabic), serif;
  --desk: light-dark(#f6f2ea, #171614);
  --sheet-shadow: 0 1px 2px #0000000d, 0 8px 24px -12px #00000026;
}

@media screen {
  body { background: var(--desk) }
}

@media print {
  body, .shell { background: none }
  .shell > header { display: none }
}

/* Each kind of piece has one color, wherever it's shown. */
[data-piece] { --tint: color-mix(in oklab, var(--ink) 14%, transparent) }
[data-piece="question"], [data-piece="rest"] { --ink: light-dark(#2456b8, #8fb4ff) }
[data-piece="option"] { --ink: light-dark(#17743f, #6fd39a) }
[data-piece="passage"], [data-piece="opening"] { --ink: light-dark(#9c5a00, #f0b75a) }
[data-piece="task"], [data-piece="rest_of_task"] { --ink: light-dark(#b3264e, #ff9db8) }
[data-piece="key"], [data-piece="answer"] { --ink: light-dark(#8a35a8, #dba0f2) }
[data-piece="note"] { --ink: light-dark(#6b665e, #aaa49a) }

.sheet {
  background: var(--card);
  border: 1px solid var(--border);
  border-radius: 10px;
  box-shadow: var(--sheet-shadow);
}

/* A tutor's words keep their line breaks, and leave room for Arabic's vowel marks. */
.written {
  line-height: 1.7;
  overflow-wrap: anywhere;
  text-align: start;
  white-space: pre-line;
}
