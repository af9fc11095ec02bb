Gold is the last one standing.
42333334445
42222.22234
3112...3.34
3322..22.33
32...22..23
......2..23
......2..23
.........33
4......2.34
4......2..2
3.33..344.3
Puck 6: translate(129.3 168.5)
Puck 7: translate(570.1 127.5)
17. Red 1 tile crumbled. Red lost 1 puck.
16. Gold 1 tile crumbled.
15. Red 5 tiles crumbled. Red lost 1 puck.
14. Gold 2 tiles crumbled.
13. Red The floor held.
12. Gold 4 tiles crumbled, cutting off 1 more. Gold lost 1 puck.
11. Red 2 tiles crumbled.
10. Gold 2 tiles crumbled.
9. Red The floor held.
8. Gold The floor held.
7. Red The floor held.
6. Gold 15 tiles crumbled, cutting off 3 more. Red lost 2 pucks.
5. Red The floor held. Gold lost 1 puck.
4. Gold 11 tiles crumbled, cutting off 1 more.
3. Red The floor held.
2. Gold 8 tiles crumbled.
1. Red The floor held.
