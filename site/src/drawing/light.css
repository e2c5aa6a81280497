.tip { --light: light-dark(#c76f00, #ffb547); }
.foot { --light: light-dark(#1479c9, #4db5ff); }
.principal { --light: var(--ink); }

polygon { fill: var(--light); opacity: 0.15; }
circle { fill: var(--light); }

.ray { fill: none; stroke: var(--light); stroke-width: 1.2; stroke-linejoin: round; }
.foot .ray { stroke-opacity: 0.7; }
.principal .ray { stroke-width: 2; }
.ray.blocked { opacity: 0.42; }
.extension { fill: none; stroke: var(--light); stroke-dasharray: 3 5; opacity: 0.45; }

.switches { display: flex; flex-wrap: wrap; gap: 0.25rem 1rem; }
.switches label { color: var(--light); font-size: 0.85rem; }
