# A hare with twenty genes, and three climates that it might live in.
genes white molt thick_fur fat big_ears pale big_feet long_legs big_heart freeze
genes dig nocturnal night_eyes bark_gut detox kidneys early litter alarm social

100 always

# Nearly every gene costs something to carry.
-1 white
-3 molt
-2 thick_fur
-3 fat
-1 big_ears
-1 pale
-2 big_feet
-3 long_legs
-4 big_heart
-1 freeze
-3 dig
-4 nocturnal
-2 night_eyes
-3 bark_gut
-2 detox
-3 kidneys
-2 litter
-2 alarm
-1 social

# Some genes only help together.
+14 long_legs and big_heart        # outrunning a fox
+11 nocturnal and night_eyes       # feeding in the dark
 +7 alarm and social               # warning the others
 +6 early and litter               # two large litters a year

# Others get in each other's way.
 +5 freeze and not long_legs       # A hare can hide or run, but not both.
 -6 fat and long_legs
 -5 dig and long_legs
 -4 big_feet and dig
 -3 white and pale

environment snow
 +6 white
 +8 white and molt
 +9 thick_fur
 +7 fat
 -5 big_ears
 +6 big_feet
+13 bark_gut and detox
 -7 early
 -4 nocturnal and not thick_fur

environment thaw
 -4 white
+11 white and molt
 +5 thick_fur
 +4 fat
 -2 big_ears
 +3 big_feet
 +2 bark_gut and detox
 -1 early

environment desert
 -8 white
 -9 thick_fur
 -4 fat
 +8 big_ears
 +7 pale
 +9 dig
+10 kidneys
 +6 nocturnal
 -6 litter and not kidneys
