.desk, .spread { align-items: start; display: flex; flex-wrap: wrap; gap: 1.25rem }
.desk { column-gap: 2rem }
.spread { margin: 0; padding: 0 }
.setup { flex: 1 1 13rem; min-width: 0 }
fieldset label { align-items: center; display: flex; flex-wrap: nowrap; gap: .5rem }
.showing, .empty { flex: 100 1 30rem; min-width: 0 }
.paper-tabs { flex-wrap: wrap; row-gap: 0 }
.page { flex: 100 1 26rem; min-width: 0; padding: clamp(1rem, 3vw, 2.2rem) }
.slip { flex: 1 1 15rem; min-width: 0; padding: 1.1rem }

@media screen {
  .on-paper { display: none }
}

@media print {
  .on-screen { display: none }
}
