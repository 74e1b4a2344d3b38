.hearts { display: flex; flex-wrap: wrap; align-items: center; color: #8d8290; font-size: 0.78rem; }
.hearts span { display: inline-flex; }
.hearts .full { color: #c73a5c; }
.hearts .full :global(svg) { fill: currentColor; }
.hearts span:last-of-type { margin-right: 0.4rem; }
.hearts small { color: var(--ink); font-size: 0.8rem; font-weight: 600; }
