.students { display: grid; gap: 0.4rem; justify-items: start; outline: none; }
.student { display: flex; gap: 0.3rem; width: 100%; }
.student input { flex: 1; width: 0; }
.delete { margin-inline-end: auto; color: var(--destructive); }
