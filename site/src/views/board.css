.board { display: grid; grid-template-columns: minmax(0, 1fr) minmax(22rem, 28rem); gap: 1.25rem; align-items: start }
.on-the-sand, .on-paper { display: grid; gap: .8rem }
.controls { display: grid; grid-template-columns: minmax(16rem, 5fr) 6fr; gap: 1rem }
.controls.won { display: block }
