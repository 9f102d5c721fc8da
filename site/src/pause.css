.pause { grid-area: buttons; display: grid; align-content: start; gap: 0.7rem; }
.pause button { background: var(--manila); color: var(--soot); }
.pause p { color: var(--manila); font-size: 0.95rem; font-style: italic; text-align: center; }
h2 { font-size: 1.4rem; font-style: italic; }
