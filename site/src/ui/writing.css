.symbol {
  border: 1px solid color-mix(in oklab, currentColor 40%, transparent);
  border-radius: 50%;
  display: inline-grid;
  flex: none;
  font-size: .82em;
  height: 1.75em;
  line-height: 1;
  place-items: center;
  width: 1.75em;
}

p { max-width: none }
