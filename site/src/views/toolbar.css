.toolbar, .toolbar div { display: flex; flex-wrap: wrap; gap: 0.4rem; justify-content: center }
.toolbar { position: relative; column-gap: 1.25rem; margin-top: 0.25rem }
button:not(.icon) { padding-inline: 0.6rem }

/* The buttons flow as one group, so that they still take two rows in a wider font. */
@media (max-width: 44rem) {
  .toolbar { column-gap: 0.4rem }
  .toolbar div { display: contents }
}
