.desk {
  display: grid;
  gap: 0.75rem;
  margin: 0;
  padding: 0.9rem;
  border: 1px solid var(--edge);
  border-radius: 14px;
  background: var(--panel);
}

.tools { display: flex; gap: 0.35rem }
.tools > button:not(.icon) { flex: 1; padding-inline: 0.5rem }
.tools > button:not(.primary) { border-color: var(--edge); background: #2a3468 }
.tools > button[aria-pressed="true"] { border-color: var(--lamp); color: var(--lamp) }

.progress { display: grid; grid-template-columns: repeat(3, 1fr); gap: 0; margin: 0; text-align: center }
.progress > div { display: block }
dt { color: var(--haze); font-size: 0.7rem; letter-spacing: 0.08em; text-transform: uppercase }
dd { margin: 0; font-weight: 600 }

.note { min-height: 4.6rem; padding-left: 0.7rem; border-left: 3px solid var(--edge); line-height: 1.4 }
.note p { margin: 0 }
.note.fault { border-color: var(--fault); color: #ffd2ce }
.note.hint { border-color: var(--hint); color: #d5fbf3 }
.note ul { margin: 0.3rem 0 0; padding: 0; color: #a9d8d4; font-size: 0.85rem; list-style: none }
.note li { margin: 0 }
