.roll { width: 4.6rem }
.prices { display: grid; grid-template-columns: repeat(3, 1fr); align-items: end; gap: 0.75rem }
.price { width: 100% }
