.measure {
  display: grid;
  grid-template-columns: 4.4rem minmax(0, 1fr) 3.3rem auto;
  align-items: center;
  gap: 0.45rem;
}

input, .length { width: 100%; min-width: 0 }
input[type="range"] { min-height: 0; margin: 0 }
