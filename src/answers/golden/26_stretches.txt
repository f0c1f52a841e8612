Best line found: 780 m (26 cells), finished 0:30:12 after ignition.
Least margin: 0:45:15, where 0:10:00 is required.
Area given up: 4.59 ha (51 cells).
Warning: the fire reaches the map's edge, and nothing beyond it is counted.

  0         5         10        15        20        25        30        35        40        45        50
0 : : : : : : : : : : : : : : : : : : : : : : : : : * : : : : : : : : : : : : : : : : : : : : : : : : :
1 A ~ B ~ C ~ D ~ E ~ F ~ G ~ H ~ I ~ J ~ K ~ L ~ M ~ N ~ O ~ P ~ Q ~ R ~ S ~ T ~ U ~ V ~ W ~ X ~ Y ~ Z
2 # ~ # ~ # ~ # ~ # ~ # ~ # ~ # ~ # ~ # ~ # ~ # ~ # ~ # ~ # ~ # ~ # ~ # ~ # ~ # ~ # ~ # ~ # ~ # ~ # ~ #
3 @ ~ @ ~ @ ~ @ ~ @ ~ @ ~ @ ~ @ ~ @ ~ @ ~ @ ~ @ ~ @ ~ @ ~ @ ~ @ ~ @ ~ @ ~ @ ~ @ ~ @ ~ @ ~ @ ~ @ ~ @ ~ @

* ignition   : given up   A-Z line   # protected   @ crew's start
. fuel kept   = road   ^ rock   ~ water

   Crew     From    To      Length    Start   Finish  Tightest   Dug by  Fire at   Margin
A  Crew 1   (0,1)   (0,1)     30 m  0:21:12  0:30:12     (0,1)  0:30:12  1:22:39  0:52:27
B  Crew 2   (2,1)   (2,1)     30 m  0:21:12  0:30:12     (2,1)  0:30:12  1:22:03  0:51:51
C  Crew 3   (4,1)   (4,1)     30 m  0:21:12  0:30:12     (4,1)  0:30:12  1:21:27  0:51:15
D  Crew 4   (6,1)   (6,1)     30 m  0:21:12  0:30:12     (6,1)  0:30:12  1:20:51  0:50:39
E  Crew 5   (8,1)   (8,1)     30 m  0:21:12  0:30:12     (8,1)  0:30:12  1:20:15  0:50:03
F  Crew 6   (10,1)  (10,1)    30 m  0:21:12  0:30:12    (10,1)  0:30:12  1:19:39  0:49:27
G  Crew 7   (12,1)  (12,1)    30 m  0:21:12  0:30:12    (12,1)  0:30:12  1:19:03  0:48:51
H  Crew 8   (14,1)  (14,1)    30 m  0:21:12  0:30:12    (14,1)  0:30:12  1:18:27  0:48:15
I  Crew 9   (16,1)  (16,1)    30 m  0:21:12  0:30:12    (16,1)  0:30:12  1:17:51  0:47:39
J  Crew 10  (18,1)  (18,1)    30 m  0:21:12  0:30:12    (18,1)  0:30:12  1:17:15  0:47:03
K  Crew 11  (20,1)  (20,1)    30 m  0:21:12  0:30:12    (20,1)  0:30:12  1:16:39  0:46:27
L  Crew 12  (22,1)  (22,1)    30 m  0:21:12  0:30:12    (22,1)  0:30:12  1:16:03  0:45:51
M  Crew 13  (24,1)  (24,1)    30 m  0:21:12  0:30:12    (24,1)  0:30:12  1:15:27  0:45:15
N  Crew 14  (26,1)  (26,1)    30 m  0:21:12  0:30:12    (26,1)  0:30:12  1:15:27  0:45:15
O  Crew 15  (28,1)  (28,1)    30 m  0:21:12  0:30:12    (28,1)  0:30:12  1:16:03  0:45:51
P  Crew 16  (30,1)  (30,1)    30 m  0:21:12  0:30:12    (30,1)  0:30:12  1:16:39  0:46:27
Q  Crew 17  (32,1)  (32,1)    30 m  0:21:12  0:30:12    (32,1)  0:30:12  1:17:15  0:47:03
R  Crew 18  (34,1)  (34,1)    30 m  0:21:12  0:30:12    (34,1)  0:30:12  1:17:51  0:47:39
S  Crew 19  (36,1)  (36,1)    30 m  0:21:12  0:30:12    (36,1)  0:30:12  1:18:27  0:48:15
T  Crew 20  (38,1)  (38,1)    30 m  0:21:12  0:30:12    (38,1)  0:30:12  1:19:03  0:48:51
U  Crew 21  (40,1)  (40,1)    30 m  0:21:12  0:30:12    (40,1)  0:30:12  1:19:39  0:49:27
V  Crew 22  (42,1)  (42,1)    30 m  0:21:12  0:30:12    (42,1)  0:30:12  1:20:15  0:50:03
W  Crew 23  (44,1)  (44,1)    30 m  0:21:12  0:30:12    (44,1)  0:30:12  1:20:51  0:50:39
X  Crew 24  (46,1)  (46,1)    30 m  0:21:12  0:30:12    (46,1)  0:30:12  1:21:27  0:51:15
Y  Crew 25  (48,1)  (48,1)    30 m  0:21:12  0:30:12    (48,1)  0:30:12  1:22:03  0:51:51
Z  Crew 26  (50,1)  (50,1)    30 m  0:21:12  0:30:12    (50,1)  0:30:12  1:22:39  0:52:27
