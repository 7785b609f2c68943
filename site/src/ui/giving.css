h2 { font-size: 1.5rem }
input { width: 100% }
