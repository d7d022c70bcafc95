h2 { font-size: 1.15rem; outline: none }
.messages { display: grid; flex: 1; gap: 0.5rem; min-width: 0 }

/* A message mustn't pile accents on another. */
.sent { overflow-wrap: anywhere; overflow: clip }
