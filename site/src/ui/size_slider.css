.size { flex: 1 1 11rem; display: flex; align-items: center; gap: 0.9rem; margin: 0 0.5rem }
.size input { flex: 1; margin: 0; accent-color: var(--ember) }
