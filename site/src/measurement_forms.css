.pair { display: grid; grid-template-columns: 1fr 1fr; gap: 1rem }
.preview { width: 16rem; margin-inline: auto }
