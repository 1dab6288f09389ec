footer { display: flex; flex-wrap: wrap; gap: 0.4rem; align-items: center; margin-top: 0.6rem; }
p { margin: 0; font: italic 0.88rem/1.3 var(--font-heading); color: #7c1f1a; }
input { width: 100%; color: inherit; background: #fff6dc66; }
