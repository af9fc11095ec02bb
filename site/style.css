@import "stet/look";

@palette { color: #b565f5 }

:root {
  --radius: 10px;
  --abyss: #c13cff;
  --rim: #f3a6ff;
  --panel: #1b162b;
  --line: #352d4f;
}

[data-team="red"] { --team: #ff5d52; --team-dark: #7d1519 }
[data-team="gold"] { --team: #ffc53d; --team-dark: #6f4300 }

body {
  background: radial-gradient(90rem 60rem at 35% 45%, #241740, #0d0a17 70%) #0d0a17;
  min-height: 100dvh;
}
