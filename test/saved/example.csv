time,foot,strength
1772387999.998,R,544
1772388000.329,L,168
1772388000.527,L,496
1772388000.696,R,216
1772388000.879,R,152
1772388001.047,L,464
1772388001.174,R,168
1772388001.283,L,304
1772388001.436,L,168
1772388001.557,R,736
1772388002.086,L,544
1772388002.393,R,184
1772388002.594,R,464
1772388002.768,L,216
1772388002.943,L,152
1772388003.100,R,496
1772388003.227,L,152
1772388003.366,R,272
1772388003.497,R,168
1772388003.603,L,608
1772388004.142,R,464
1772388004.450,L,152
1772388004.629,L,464
1772388004.792,R,216
1772388004.968,R,152
1772388005.155,L,496
1772388005.272,R,168
1772388005.389,L,272
1772388005.519,L,152
1772388005.672,R,672
1772388006.159,L,496
1772388006.456,R,168
1772388006.646,R,544
1772388006.828,L,200
1772388006.980,L,168
1772388007.149,R,544
1772388007.282,L,184
1772388007.382,R,304
1772388007.517,R,168
1772388007.650,L,736
1772388014.140,R,304
1772388014.338,R,216
1772388014.459,R,92
1772388015.009,L,76
1772388015.394,L,400
1772388015.482,L,432
1772388015.702,R,304
1772388015.944,R,152
1772388015.999,L,68
1772388016.351,L,232
1772388016.604,R,432
1772388016.769,L,136
1772388021.961,R,544
1772388022.277,L,184
1772388022.471,L,544
1772388022.655,R,200
1772388022.837,R,136
1772388022.989,L,544
1772388023.146,R,168
1772388023.263,L,304
1772388023.380,L,168
1772388023.503,R,672
1772388024.045,L,464
1772388024.373,R,184
1772388024.552,R,496
1772388024.733,L,216
1772388024.897,L,168
1772388025.060,R,544
1772388025.185,L,168
1772388025.318,R,272
1772388025.460,R,168
1772388025.567,L,672
1772388026.078,R,608
1772388026.417,L,200
1772388026.590,L,544
1772388026.768,R,216
1772388026.939,R,152
1772388027.099,L,496
1772388027.232,R,184
1772388027.353,L,368
1772388027.475,L,168
1772388027.604,R,672
1772388028.090,L,544
1772388028.409,R,200
1772388028.591,R,464
1772388028.774,L,232
1772388028.939,L,152
1772388029.095,R,464
1772388029.238,L,152
1772388029.343,R,304
1772388029.487,R,152
1772388029.599,L,672
1772388036.089,R,544
1772388036.411,L,184
1772388036.609,L,432
1772388036.785,R,184
1772388036.968,R,136
1772388037.137,L,464
1772388037.261,R,168
1772388037.386,L,304
1772388037.522,L,184
1772388037.650,R,672
1772388038.170,L,464
1772388038.492,R,184
1772388038.667,R,544
1772388038.862,L,216
1772388039.031,L,136
1772388039.200,R,544
1772388039.345,L,152
1772388039.441,R,304
1772388039.571,R,184
1772388039.699,L,608
1772388040.223,R,496
1772388040.529,L,168
1772388040.704,L,432
1772388040.898,R,248
1772388041.075,R,136
1772388041.228,L,464
1772388041.344,R,152
1772388041.479,L,272
1772388041.610,L,168
1772388041.723,R,608
1772388042.246,L,544
1772388042.557,R,168
1772388042.728,R,464
1772388042.900,L,200
1772388043.070,L,136
1772388043.232,R,544
1772388043.352,L,168
1772388043.473,R,304
1772388043.604,R,168
1772388043.716,L,608
