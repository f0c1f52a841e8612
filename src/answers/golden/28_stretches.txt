Best line found: 840 m (28 cells), finished 0:30:12 after ignition.
Least margin: 0:45:15, where 0:10:00 is required.
Area given up: 4.95 ha (55 cells).
Warning: the fire reaches the map's edge, and nothing beyond it is counted.

  0              5              10             15             20             25             30             35             40             45             50
0 :  :  :  :  :  :  :  :  :  :  :  :  :  :  :  :  :  :  :  :  :  :  :  :  :  :  :  *  :  :  :  :  :  :  :  :  :  :  :  :  :  :  :  :  :  :  :  :  :  :  :  :  :  :  :
1 A  ~  B  ~  C  ~  D  ~  E  ~  F  ~  G  ~  H  ~  I  ~  J  ~  K  ~  L  ~  M  ~  N  ~  O  ~  P  ~  Q  ~  R  ~  S  ~  T  ~  U  ~  V  ~  W  ~  X  ~  Y  ~  Z  ~  AA ~  AB
2 #  ~  #  ~  #  ~  #  ~  #  ~  #  ~  #  ~  #  ~  #  ~  #  ~  #  ~  #  ~  #  ~  #  ~  #  ~  #  ~  #  ~  #  ~  #  ~  #  ~  #  ~  #  ~  #  ~  #  ~  #  ~  #  ~  #  ~  #
3 @  ~  @  ~  @  ~  @  ~  @  ~  @  ~  @  ~  @  ~  @  ~  @  ~  @  ~  @  ~  @  ~  @  ~  @  ~  @  ~  @  ~  @  ~  @  ~  @  ~  @  ~  @  ~  @  ~  @  ~  @  ~  @  ~  @  ~  @

* ignition   : given up   A-Z line   # protected   @ crew's start
. fuel kept   = road   ^ rock   ~ water   + safety zone

    Crew     From    To      Length    Start   Finish  Tightest   Dug by  Fire at   Margin
A   Crew 1   (0,1)   (0,1)     30 m  0:21:12  0:30:12     (0,1)  0:30:12  1:23:15  0:53:03
B   Crew 2   (2,1)   (2,1)     30 m  0:21:12  0:30:12     (2,1)  0:30:12  1:22:39  0:52:27
C   Crew 3   (4,1)   (4,1)     30 m  0:21:12  0:30:12     (4,1)  0:30:12  1:22:03  0:51:51
D   Crew 4   (6,1)   (6,1)     30 m  0:21:12  0:30:12     (6,1)  0:30:12  1:21:27  0:51:15
E   Crew 5   (8,1)   (8,1)     30 m  0:21:12  0:30:12     (8,1)  0:30:12  1:20:51  0:50:39
F   Crew 6   (10,1)  (10,1)    30 m  0:21:12  0:30:12    (10,1)  0:30:12  1:20:15  0:50:03
G   Crew 7   (12,1)  (12,1)    30 m  0:21:12  0:30:12    (12,1)  0:30:12  1:19:39  0:49:27
H   Crew 8   (14,1)  (14,1)    30 m  0:21:12  0:30:12    (14,1)  0:30:12  1:19:03  0:48:51
I   Crew 9   (16,1)  (16,1)    30 m  0:21:12  0:30:12    (16,1)  0:30:12  1:18:27  0:48:15
J   Crew 10  (18,1)  (18,1)    30 m  0:21:12  0:30:12    (18,1)  0:30:12  1:17:51  0:47:39
K   Crew 11  (20,1)  (20,1)    30 m  0:21:12  0:30:12    (20,1)  0:30:12  1:17:15  0:47:03
L   Crew 12  (22,1)  (22,1)    30 m  0:21:12  0:30:12    (22,1)  0:30:12  1:16:39  0:46:27
M   Crew 13  (24,1)  (24,1)    30 m  0:21:12  0:30:12    (24,1)  0:30:12  1:16:03  0:45:51
N   Crew 14  (26,1)  (26,1)    30 m  0:21:12  0:30:12    (26,1)  0:30:12  1:15:27  0:45:15
O   Crew 15  (28,1)  (28,1)    30 m  0:21:12  0:30:12    (28,1)  0:30:12  1:15:27  0:45:15
P   Crew 16  (30,1)  (30,1)    30 m  0:21:12  0:30:12    (30,1)  0:30:12  1:16:03  0:45:51
Q   Crew 17  (32,1)  (32,1)    30 m  0:21:12  0:30:12    (32,1)  0:30:12  1:16:39  0:46:27
R   Crew 18  (34,1)  (34,1)    30 m  0:21:12  0:30:12    (34,1)  0:30:12  1:17:15  0:47:03
S   Crew 19  (36,1)  (36,1)    30 m  0:21:12  0:30:12    (36,1)  0:30:12  1:17:51  0:47:39
T   Crew 20  (38,1)  (38,1)    30 m  0:21:12  0:30:12    (38,1)  0:30:12  1:18:27  0:48:15
U   Crew 21  (40,1)  (40,1)    30 m  0:21:12  0:30:12    (40,1)  0:30:12  1:19:03  0:48:51
V   Crew 22  (42,1)  (42,1)    30 m  0:21:12  0:30:12    (42,1)  0:30:12  1:19:39  0:49:27
W   Crew 23  (44,1)  (44,1)    30 m  0:21:12  0:30:12    (44,1)  0:30:12  1:20:15  0:50:03
X   Crew 24  (46,1)  (46,1)    30 m  0:21:12  0:30:12    (46,1)  0:30:12  1:20:51  0:50:39
Y   Crew 25  (48,1)  (48,1)    30 m  0:21:12  0:30:12    (48,1)  0:30:12  1:21:27  0:51:15
Z   Crew 26  (50,1)  (50,1)    30 m  0:21:12  0:30:12    (50,1)  0:30:12  1:22:03  0:51:51
AA  Crew 27  (52,1)  (52,1)    30 m  0:21:12  0:30:12    (52,1)  0:30:12  1:22:39  0:52:27
AB  Crew 28  (54,1)  (54,1)    30 m  0:21:12  0:30:12    (54,1)  0:30:12  1:23:15  0:53:03

Way out  Crew     From    Zone    Sets out     Walk  Route
A        Crew 1   (0,1)   Pad 1    0:30:12  0:01:12  2S
B        Crew 2   (2,1)   Pad 2    0:30:12  0:01:12  2S
C        Crew 3   (4,1)   Pad 3    0:30:12  0:01:12  2S
D        Crew 4   (6,1)   Pad 4    0:30:12  0:01:12  2S
E        Crew 5   (8,1)   Pad 5    0:30:12  0:01:12  2S
F        Crew 6   (10,1)  Pad 6    0:30:12  0:01:12  2S
G        Crew 7   (12,1)  Pad 7    0:30:12  0:01:12  2S
H        Crew 8   (14,1)  Pad 8    0:30:12  0:01:12  2S
I        Crew 9   (16,1)  Pad 9    0:30:12  0:01:12  2S
J        Crew 10  (18,1)  Pad 10   0:30:12  0:01:12  2S
K        Crew 11  (20,1)  Pad 11   0:30:12  0:01:12  2S
L        Crew 12  (22,1)  Pad 12   0:30:12  0:01:12  2S
M        Crew 13  (24,1)  Pad 13   0:30:12  0:01:12  2S
N        Crew 14  (26,1)  Pad 14   0:30:12  0:01:12  2S
O        Crew 15  (28,1)  Pad 15   0:30:12  0:01:12  2S
P        Crew 16  (30,1)  Pad 16   0:30:12  0:01:12  2S
Q        Crew 17  (32,1)  Pad 17   0:30:12  0:01:12  2S
R        Crew 18  (34,1)  Pad 18   0:30:12  0:01:12  2S
S        Crew 19  (36,1)  Pad 19   0:30:12  0:01:12  2S
T        Crew 20  (38,1)  Pad 20   0:30:12  0:01:12  2S
U        Crew 21  (40,1)  Pad 21   0:30:12  0:01:12  2S
V        Crew 22  (42,1)  Pad 22   0:30:12  0:01:12  2S
W        Crew 23  (44,1)  Pad 23   0:30:12  0:01:12  2S
X        Crew 24  (46,1)  Pad 24   0:30:12  0:01:12  2S
Y        Crew 25  (48,1)  Pad 25   0:30:12  0:01:12  2S
Z        Crew 26  (50,1)  Pad 26   0:30:12  0:01:12  2S
AA       Crew 27  (52,1)  Pad 27   0:30:12  0:01:12  2S
AB       Crew 28  (54,1)  Pad 28   0:30:12  0:01:12  2S
End      Crew 1   (0,1)   Pad 1    0:30:12  0:01:12  2S
End      Crew 2   (2,1)   Pad 2    0:30:12  0:01:12  2S
End      Crew 3   (4,1)   Pad 3    0:30:12  0:01:12  2S
End      Crew 4   (6,1)   Pad 4    0:30:12  0:01:12  2S
End      Crew 5   (8,1)   Pad 5    0:30:12  0:01:12  2S
End      Crew 6   (10,1)  Pad 6    0:30:12  0:01:12  2S
End      Crew 7   (12,1)  Pad 7    0:30:12  0:01:12  2S
End      Crew 8   (14,1)  Pad 8    0:30:12  0:01:12  2S
End      Crew 9   (16,1)  Pad 9    0:30:12  0:01:12  2S
End      Crew 10  (18,1)  Pad 10   0:30:12  0:01:12  2S
End      Crew 11  (20,1)  Pad 11   0:30:12  0:01:12  2S
End      Crew 12  (22,1)  Pad 12   0:30:12  0:01:12  2S
End      Crew 13  (24,1)  Pad 13   0:30:12  0:01:12  2S
End      Crew 14  (26,1)  Pad 14   0:30:12  0:01:12  2S
End      Crew 15  (28,1)  Pad 15   0:30:12  0:01:12  2S
End      Crew 16  (30,1)  Pad 16   0:30:12  0:01:12  2S
End      Crew 17  (32,1)  Pad 17   0:30:12  0:01:12  2S
End      Crew 18  (34,1)  Pad 18   0:30:12  0:01:12  2S
End      Crew 19  (36,1)  Pad 19   0:30:12  0:01:12  2S
End      Crew 20  (38,1)  Pad 20   0:30:12  0:01:12  2S
End      Crew 21  (40,1)  Pad 21   0:30:12  0:01:12  2S
End      Crew 22  (42,1)  Pad 22   0:30:12  0:01:12  2S
End      Crew 23  (44,1)  Pad 23   0:30:12  0:01:12  2S
End      Crew 24  (46,1)  Pad 24   0:30:12  0:01:12  2S
End      Crew 25  (48,1)  Pad 25   0:30:12  0:01:12  2S
End      Crew 26  (50,1)  Pad 26   0:30:12  0:01:12  2S
End      Crew 27  (52,1)  Pad 27   0:30:12  0:01:12  2S
End      Crew 28  (54,1)  Pad 28   0:30:12  0:01:12  2S
