p { margin: 0; }
.familiar { display: grid; grid-template-columns: minmax(0, 1fr) 4.5rem auto; align-items: center; gap: 0.5rem; }
.familiar input { text-align: end; }
