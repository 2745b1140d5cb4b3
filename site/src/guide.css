.guide { width: min(42rem, 100vw - 1rem); font-size: 0.875rem }
h2 { outline: none }
h3 { margin: 1rem 0 0.25rem; font-size: 0.9375rem }
ol, ul, p { margin-block: 0.5rem; color: var(--prose) }
b { color: var(--tint) }
button { margin-top: 1rem }
