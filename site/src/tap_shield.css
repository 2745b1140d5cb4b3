.dialogs { display: contents }

/* It's large enough for a second tap that strays, and leaves the rest of the desk free to use. */
.shield { position: fixed; z-index: 3; width: 8rem; height: 8rem; margin: -4rem }
