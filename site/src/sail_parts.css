li { flex-wrap: wrap; align-items: center }
li > div { flex: 1 1 14rem }
.sail-name { font-weight: 600 }
.button { margin-inline-start: auto }
