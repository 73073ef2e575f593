.number-field { display: grid; grid-template-columns: minmax(0, 1fr) auto; align-items: end; gap: 0.35rem }
