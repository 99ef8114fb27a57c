p { margin: 0; }
.entry { display: grid; grid-template-columns: minmax(0, 1fr) 4.5rem auto; align-items: center; gap: 0.5rem; }
.entry input { text-align: end; }
