h2 { font-size: 1.5rem }
input { width: 100% }

@media (width < 72rem) {
  .words { display: none }
}
