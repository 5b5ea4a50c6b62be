@import "stet/look";
@palette { color: #e8b25a; gray: cool }

:root {
  --font-size: 14px;
  --font-heading: "Iowan Old Style", "Palatino Linotype", Palatino, Georgia, "DejaVu Serif", serif;
  --radius: 6px;
  --night: #080c18;
}

html, body { margin: 0; height: 100%; background: var(--night); }
main { height: 100dvh; display: grid; }
canvas { position: absolute; inset: 0; width: 100%; height: 100%; }

/* The map */
.map { position: relative; overflow: hidden; }
.map canvas { touch-action: none; }
.no-gpu { position: absolute; inset: 40% 1rem auto; text-align: center; }
.town-name {
  position: absolute;
  translate: -50% 0;
  font: 11.5px/1.2 var(--font-heading);
  letter-spacing: 0.04em;
  color: #b9c4dc;
  text-shadow: 0 0 3px #000, 0 1px 2px #000;
  pointer-events: none;
}
.town-name.city { font-size: 12px; text-transform: uppercase; letter-spacing: 0.12em; color: #e4e9f5; }
