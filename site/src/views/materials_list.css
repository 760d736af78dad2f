.item { font-weight: 600 }
.total { display: flex; align-items: baseline; justify-content: space-between; padding-inline: 0.3rem }
.total strong { font-size: 1.25rem }
.cost { margin-left: 1rem }
