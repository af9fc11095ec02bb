Gold is the last one standing.
33333322333
31213...2.2
3245...54.2
3144...55.2
32.......22
3155..245..
3212..2112.
3.55.4144..
2.45.4144..
3.....3....
33332222...
Puck 4: translate(519.5 340.2)
Puck 6: translate(232.6 131.8)
9. Gold 7 tiles crumbled. Red lost 1 puck.
8. Red 2 tiles crumbled.
7. Gold 3 tiles crumbled.
6. Red 2 tiles crumbled.
5. Gold 3 tiles crumbled, cutting off 2 more. Red lost 1 puck. Gold lost 1 puck.
4. Red 6 tiles crumbled. Gold lost 1 puck.
3. Gold 1 tile crumbled. Red lost 1 puck.
2. Red 7 tiles crumbled.
1. Gold 12 tiles crumbled. Red lost 1 puck.
