Red is the last one standing.
43422344455
522232...45
4234.....35
3.2....2224
4......3223
4.2.....224
4.22222..35
4..32122.25
53.22324.25
53232224224
55454444444
Puck 0: translate(71.4 611.6)
Puck 1: translate(452.3 524.4)
Puck 3: translate(371.6 46.7)
16. Red 4 tiles crumbled, cutting off 1 more. Gold lost 1 puck.
15. Gold The floor held.
14. Red 4 tiles crumbled.
13. Gold The floor held.
12. Red 2 tiles crumbled. Gold lost 1 puck.
11. Gold The floor held.
10. Red The floor held.
9. Gold The floor held.
8. Red 2 tiles crumbled. Gold lost 1 puck.
7. Gold 3 tiles crumbled.
6. Red 1 tile crumbled. Gold lost 1 puck.
5. Gold 6 tiles crumbled, cutting off 1 more.
4. Red The floor held.
3. Gold 8 tiles crumbled. Red lost 1 puck.
2. Red The floor held.
1. Gold The floor held.
