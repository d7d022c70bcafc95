.ticket { max-width: 42rem }
dl { display: grid; grid-template-columns: repeat(auto-fit, minmax(min(15rem, 100%), 1fr)); gap: 0.75rem 2rem }
dl > div { display: block }
dt { font-size: 0.85rem; color: var(--muted-foreground) }
dd { margin: 0 }
