Gold is the last one standing.
44444343334
113...33324
12332.23235
132...33335
13.3.....34
22.2....223
32.3....343
4223..3.333
4.242.22224
4....321124
55322223235
Puck 4: translate(571.9 445.9)
Puck 7: translate(278.5 52.3)
17. Gold 1 tile crumbled. Red lost 1 puck.
16. Red The floor held.
15. Gold 2 tiles crumbled.
14. Red 1 tile crumbled. Gold lost 1 puck.
13. Gold 1 tile crumbled. Red lost 1 puck.
12. Red 1 tile crumbled.
11. Gold The floor held.
10. Red The floor held.
9. Gold 3 tiles crumbled. Red lost 1 puck.
8. Red 5 tiles crumbled, cutting off 1 more. Red lost 1 puck. Gold lost 1 puck.
7. Gold 10 tiles crumbled.
6. Red 3 tiles crumbled.
5. Gold 3 tiles crumbled.
4. Red The floor held.
3. Gold The floor held.
2. Red The floor held.
1. Gold The floor held.
