.sheet-row { display: flex; flex: 1; flex-wrap: nowrap; align-items: center; gap: 0.25rem; min-width: 0 }
.sheet-row > div { display: grid; flex: 1; min-width: 0; overflow-wrap: anywhere }
