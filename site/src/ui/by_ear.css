.by-ear { align-items: center; margin: 0 0.5rem; color: var(--skin); white-space: nowrap }
.alert { margin-block: 0 0.75rem }
