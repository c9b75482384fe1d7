.desk {
  container-type: inline-size;
  display: grid;
  gap: 0.75rem;
  margin: 0;
  padding: 0.9rem;
  border: 1px solid var(--edge);
  border-radius: 14px;
  background: var(--panel);
}

.tools { display: flex; gap: 0.35rem; min-width: 0 }
.tools > button.primary { flex: 1 0 7.75rem; padding-inline: 0.25rem }
.tools > button.here { flex: none; padding-inline: 0.5rem }
.tools > button.icon { flex: 0 1 auto; min-width: 1.5rem }
.tools > button.icon[aria-pressed="true"] { border-color: var(--lamp); color: var(--lamp) }

/* Strike changes what the other controls do, so it's the hardest to miss. */
.tools > button.icon.strike[aria-pressed="true"]:enabled {
  border-color: var(--moonlight);
  background: var(--moonlight);
  color: var(--night);
}

/* A second row would cover more of a phone's street, so the hints' buttons get narrower first. */
@container (max-width: 25rem) {
  .tools > button.primary { flex-basis: 5.5rem }
  .tools > button.primary > :global(svg) { display: none }

  .tools > button.here {
    width: 2.75rem;
    padding: 0 0.25rem;
    font-size: 0.8rem;
    line-height: 1.05;
    white-space: normal;
  }
}

/* Where Hint's longest label wouldn't fit beside the icons, the hints have a row to themselves. */
@container (max-width: 19.5rem) {
  .tools { display: grid; grid-template-columns: repeat(5, minmax(0, 1fr)) }
  .tools > button.primary { grid-column: span 3 }
  .tools > button.here { grid-column: span 2; width: auto }
  .tools > button.icon { width: auto }
}

.progress {
  display: grid;
  grid-template-columns: repeat(3, 1fr);
  gap: 0;
  margin: 0;
  text-align: center;
}

.progress > div { display: block }
dt { color: var(--haze); font-size: 0.7rem; letter-spacing: 0.08em; text-transform: uppercase }
dd { margin: 0; font-weight: 600 }

.note {
  min-height: 4.6rem;
  padding-left: 0.7rem;
  border-left: 3px solid var(--edge);
  line-height: 1.4;
}

.note p { margin: 0 }
.note.fault { border-color: var(--fault); color: #ffd2ce }
.hinting .note { border-color: var(--hint); color: #d5fbf3 }
.note ul { margin: 0.3rem 0 0; padding: 0; color: #a9d8d4; font-size: 0.85rem; list-style: none }
.note li { margin: 0 }

/* In the narrowest column, six reasons would otherwise make the desk taller than the window. */
@container (max-width: 14rem) {
  .note ul { font-size: 0.78rem }
}

/* The rest says where the desk goes. Its dock has the "desk" area of the grid in app.css, and is
   .hinting while Hint or Hint here has something to say.

   Window           Place                  Sticky           Compact
   Wide             under the After map    if hinting       no
   Wide and low     the same, or along     if hinting       if hinting
                    the foot if hinting
   Narrow           under the street       always           yes
   Narrow and low   under the street       if hinting       yes */

/* A sticky desk stays above the foot of the window. sight.stet allows for the same gap. */
.dock { grid-area: desk; position: sticky; z-index: 3; bottom: 0.25rem }

/* With no hint to follow, it's sticky only in a narrow window that has height to spare. */
@media (width > 900px), (height < 560px) {
  .dock:not(.hinting) { position: static; z-index: auto }
}

/* A layout asks for these rules by naming the dock "compact". The width is always met. */
@container compact (min-width: 0px) {
  .desk { padding: 0.5rem; box-shadow: 0 -4px 16px #0008 }
  .progress { display: none }
  .note { min-height: 0; font-size: 0.85rem }
  .note ul { font-size: 0.78rem }
}

@media (max-width: 900px) {
  .dock { container: compact / inline-size }
  .desk { gap: 0.4rem }
  .tools { order: 1 }
  .note .reminder { display: none }

  /* The empty note takes no room, but stays, so that a screen reader hears what's put in it. */
  .note:has(.reminder) { position: absolute; width: 1px; height: 1px; padding: 0; border: 0 }
}

/* A low window can't hold a long hint in a column, so the desk lies along its foot instead. The
   tools are beside the note, and stay put as it grows. */
@media (min-width: 901px) and (max-height: 559px) {
  .dock.hinting { grid-area: 4 / 1 / auto / -1; container: compact / inline-size }
  .hinting .desk { grid-template-columns: 1fr auto; align-items: end }
  .hinting .note { order: -1; align-self: center }

  /* Hint stays below its usual place, so that a second tap there doesn't land on Undo. */
  .hinting .tools > button.icon { order: -1 }
}
