Gold is the last one standing.
53343323434
3..23222213
3..2...2234
.........33
.........23
..........2
..........3
.........33
2........34
12322...334
444432.2345
Puck 4: translate(577.7 130.5)
Puck 5: translate(630.0 278.7)
Puck 6: translate(278.6 109.3)
10. Gold 6 tiles crumbled. Red lost 1 puck.
9. Red 4 tiles crumbled, cutting off 4 more.
8. Gold 2 tiles crumbled, cutting off 15 more. Red lost 1 puck. Gold lost 1 puck.
7. Red 3 tiles crumbled.
6. Gold 25 tiles crumbled. Red lost 1 puck.
5. Red 6 tiles crumbled. Red lost 1 puck.
4. Gold The floor held.
3. Red The floor held.
2. Gold The floor held.
1. Red The floor held.
