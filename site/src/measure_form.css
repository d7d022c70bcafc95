.primary { min-width: 7rem; min-height: 2.75rem }
