Red is the last one standing.
23333332233
....2.3...3
2.........3
3.........3
3.........2
3.342..55.3
3...22.2123
3....5.5513
3....5.5413
3...3131213
32233333333
Puck 1: translate(261.7 393.0)
Puck 2: translate(617.2 327.7)
Puck 3: translate(606.1 499.9)
11. Gold 1 tile crumbled, cutting off 4 more. Gold lost 1 puck.
10. Red 5 tiles crumbled. Red lost 1 puck.
9. Gold 1 tile crumbled.
8. Red 2 tiles crumbled.
7. Gold 1 tile crumbled, cutting off 3 more.
6. Red The floor held.
5. Gold 5 tiles crumbled, cutting off 4 more. Gold lost 1 puck.
4. Red 16 tiles crumbled, cutting off 4 more. Gold lost 1 puck.
3. Gold The floor held.
2. Red 2 tiles crumbled. Gold lost 1 puck.
1. Gold 7 tiles crumbled.
