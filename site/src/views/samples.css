.samples { display: flex; flex-wrap: wrap; gap: 0.5rem; min-width: 0; }
figure { flex: 1 1 auto; min-width: 0; margin: 0; padding: 0.5rem 0.7rem; border-radius: 10px; background: var(--paper); }
figcaption { display: flex; justify-content: space-between; gap: 1rem; margin: 0; color: var(--foreground); font-size: 0.8rem; font-weight: 600; }
pre { margin: 0.2rem 0 0; padding: 0; border: 0; background: none; font-size: 0.7rem; line-height: 1.4; }
