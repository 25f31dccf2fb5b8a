.toolbar, .toolbar div { display: flex; flex-wrap: wrap; gap: 0.4rem; justify-content: center }
.toolbar { position: relative; column-gap: 1.25rem; margin-top: 0.25rem }
