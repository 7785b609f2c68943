.by-ear { align-items: center; margin: 0 0.5rem; color: var(--skin); white-space: nowrap }
.alert { margin-block: 0 0.75rem }

#checking { display: flex; align-items: center; gap: 0.75rem; margin-inline-start: auto; border-radius: var(--radius) }
#checking p { position: relative; min-width: 4.5rem; margin: 0; text-align: end; white-space: nowrap }

.answer { min-width: 3.2rem; min-height: 1lh; color: var(--ember); font-weight: 600; text-align: center }
.answer.in-tune { color: var(--glaze) }
