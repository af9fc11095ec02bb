Red is the last one standing.
44434444444
4....4....4
4.........4
4.........4
4.........3
23.......33
......66614
2.....66514
3.....64514
4....411114
44444444444
Puck 2: translate(404.2 538.3)
Puck 3: translate(463.6 469.6)
10. Gold The floor held. Gold lost 1 puck.
9. Red The floor held.
8. Gold 1 tile crumbled.
7. Red The floor held.
6. Gold The floor held.
5. Red 2 tiles crumbled, cutting off 29 more. Red lost 1 puck. Gold lost 3 pucks.
4. Gold The floor held.
3. Red 9 tiles crumbled.
2. Gold The floor held. Red lost 1 puck.
1. Red 20 tiles crumbled.
