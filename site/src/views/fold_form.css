.mate { display: flex; flex-wrap: wrap; align-items: center; gap: 0.35rem }
.mate p { margin: 0 auto 0 0 }

.add-leaves { display: grid; grid-template-columns: 4fr 5fr auto; gap: 0.35rem; margin: 0 }
.add-leaves select { min-width: 0 }

.part > button { justify-self: start }
