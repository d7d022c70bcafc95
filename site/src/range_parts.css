/* What someone typed mustn't pile accents on a length, or reverse the words that follow it. */
.reason { overflow: clip }
.accepted { display: grid; gap: 0.25rem; break-inside: avoid }
.accepted > * { margin: 0 }
