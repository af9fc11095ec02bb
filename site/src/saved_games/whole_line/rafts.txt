Red is the last one standing.
33333334444
3....4....4
4.........4
4.........4
4.........4
44.......44
3.........4
3.........4
4.........4
4....4....4
44444444444
Puck 2: translate(623.8 499.5)
8. Gold The floor held. Gold lost 1 puck.
7. Red 7 tiles crumbled, cutting off 9 more.
6. Gold The floor held.
5. Red 11 tiles crumbled, cutting off 28 more. Red lost 1 puck. Gold lost 3 pucks.
4. Gold 2 tiles crumbled. Red lost 1 puck.
3. Red 9 tiles crumbled.
2. Gold The floor held.
1. Red 10 tiles crumbled. Red lost 1 puck.
