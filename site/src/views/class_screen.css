.stats { margin: 0; }
.stats > div { padding-top: 0; border: 0; }
.badges { display: inline-flex; flex-wrap: wrap; gap: 0.3rem; }
.slips { display: none; }

/* On paper this screen is only the slips, since the table would show everyone's marks and flags. */
@media print {
  .on-screen { display: none; }
  .slips { display: block; }
  .slip { padding: 1.4rem 0; border-bottom: 1px dashed gray; break-inside: avoid; }
  .slip h2 { margin: 0 0 0.4rem; font-size: 1.1rem; }
  .student-id { margin-bottom: 0.4rem; }
  .slip p { margin: 0; }
}
