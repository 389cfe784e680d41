.help { font-size: 0.9rem; line-height: 1.4; }
header { display: flex; align-items: center; justify-content: space-between; }
h2 { margin: 0; }
h3 { margin: 1rem 0 0.25rem; }
ul { margin: 0.5rem 0; padding-left: 1.1rem; }
li { margin: 0.3rem 0; }
