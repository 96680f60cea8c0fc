.diagram { margin: 0; text-align: center; }
.diagram figcaption { padding-top: 0.3rem; }
svg { display: block; width: 100%; max-width: 21rem; margin-inline: auto; overflow: visible; }
.ring { fill: none; stroke: var(--border); stroke-dasharray: 2 4; }

.seat circle { fill: var(--card); stroke: var(--primary-text); stroke-width: 2; }
.seat.flagged circle { fill: var(--flag); stroke: var(--flag); }
.seat text { fill: var(--foreground); font-size: 12px; font-weight: 600; }

.arrow { color: var(--above); opacity: 0.6; }
.crowded .arrow:not(.mutual) { opacity: 0.18; }
.crowded text { font-size: 10px; }
.arrow.mutual { color: var(--flag); opacity: 1; }
.arrow path { fill: none; stroke: currentColor; }
.arrow polygon { fill: currentColor; }
