@import "stet/look";

@palette { color: #8a4f24; gray: warm }

:root {
  --font-heading: "Iowan Old Style", "Palatino Linotype", Palatino, Charter, Georgia, serif;
  --radius: 8px;

  --chair: light-dark(#76857a, #8a9a8e);
  --cushion: light-dark(#dde4da, #414b44);
  --wood-edge: #6b4a28;
  --fixed: #33261b;
  --traveling: #1d56a8;
  --safe: #27704a;
  --unsafe: #bd3126;
}

@media screen {
  body { background: light-dark(#f6f1e8, #161311); }
}

.wood-oak { --wood: #d9b072; }
.wood-walnut { --wood: #a98462; }
.wood-cherry { --wood: #cf9168; }
.wood-maple { --wood: #e0c294; }
.wood-pine { --wood: #e2b96f; }

/* Each verdict has a color to fill with, and one that can be read as text. */
.steady { --tone: var(--safe); --tone-text: light-dark(var(--safe), #7fd3a4); }
.tips, .falls, .collision { --tone: var(--unsafe); --tone-text: light-dark(#ad281e, #ff9c91); }

/* A table's title can be longer than a phone is wide. */
.examples [role=menuitem] { height: auto; padding-block: 0.3rem; white-space: normal; overflow-wrap: anywhere; }

/* A fraction mustn't be parted from its whole number at the end of a line. */
.unbroken { white-space: nowrap; }

.form-section { display: grid; gap: 0.55rem; padding: 0.85rem 1.1rem 1rem; border-bottom: 1px solid var(--border); outline: none; }
.form-section > header { display: flex; align-items: center; justify-content: space-between; }
.form-section h2 { margin: 0; font: 700 1.05rem var(--font-heading); }

/* There are three fields to a row, or fewer if they'd have no room for "≈156 15/16" and its unit. */
.field-grid { display: grid; grid-template-columns: repeat(auto-fill, minmax(max(30%, var(--longest-size, 9.4ch) + 1.6rem), 1fr)); gap: 0.5rem; font-size: 0.76rem; }
.field-grid label { grid-template-columns: minmax(0, 1fr); gap: 0.15rem; font-size: inherit; color: var(--muted-foreground); }

@page { size: portrait; margin: 14mm; }
