@import "stet/look";

@palette { color: #b565f5 }

:root {
  --radius: 10px;
  --abyss: #c13cff;
  --rim: #f3a6ff;
  --panel: #1b162b;
  --line: #352d4f;
}

[data-team="red"] { --team: #ff5d52; --team-dark: #7d1519 }
[data-team="gold"] { --team: #ffc53d; --team-dark: #6f4300 }

/* The glaze darkens as a tile wears thin. */
[data-strength] { --face: #f6f3e7; --ink: #5d7570 }
[data-strength="4"] { --face: #d5e8dc; --ink: #43655f }
[data-strength="3"] { --face: #a3d0c6; --ink: #24524f }
[data-strength="2"] { --face: #62aaa9; --ink: #08302f }
[data-strength="1"] { --face: #2b6573; --ink: #fff }
[data-strength="0"] { --face: #3b1c4f; --ink: #ffc9f2 }

body {
  background: radial-gradient(90rem 60rem at 35% 45%, #241740, #0d0a17 70%) #0d0a17;
  min-height: 100dvh;
}

/* Every dialog has the same frame, and the same cards to choose from. */
dialog { width: min(42rem, 100vw - 1rem); max-width: none; border-color: var(--line); background: #161123 }
dialog h2 { margin: 0; font-size: 1.4rem }
dialog h3 { margin: 1rem 0 0.5rem; color: var(--muted-foreground); font-size: 0.85rem }
dialog footer { display: flex; flex-wrap: wrap; gap: 0.5rem; align-items: center; justify-content: end; margin-top: 1.25rem }
dialog footer small { margin-inline-end: auto }

.choice {
  display: flex;
  flex-direction: column;
  gap: 0.1rem;
  align-items: start;
  justify-content: start;
  height: auto;
  padding: 0.6rem;
  border: 1px solid var(--line);
  background: var(--panel);
  text-align: start;
  white-space: normal;
}

.choice small { color: var(--muted-foreground); font-weight: 400; line-height: 1.3 }
.choice:hover { border-color: var(--rim) }
.choice[aria-pressed="true"] { border-color: var(--rim); background: #33204f; box-shadow: 0 0 0 1px var(--rim) }
