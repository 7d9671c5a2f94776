time,foot,strength
1772388000.000,R,512
1772388000.331,L,165
1772388000.531,L,500
1772388000.691,R,211
1772388000.875,R,156
1772388001.043,L,470
1772388001.174,R,166
1772388001.286,L,300
1772388001.432,L,171
1772388001.561,R,717
1772388002.090,L,520
1772388002.394,R,183
1772388002.595,R,453
1772388002.771,L,208
1772388002.945,L,148
1772388003.104,R,511
1772388003.230,L,152
1772388003.370,R,280
1772388003.495,R,162
1772388003.607,L,595
1772388004.139,R,479
1772388004.450,L,148
1772388004.624,L,465
1772388004.796,R,208
1772388004.963,R,158
1772388005.150,L,486
1772388005.276,R,164
1772388005.389,L,269
1772388005.521,L,154
1772388005.667,R,676
1772388006.155,L,493
1772388006.459,R,163
1772388006.644,R,519
1772388006.827,L,194
1772388006.982,L,168
1772388007.146,R,551
1772388007.278,L,183
1772388007.383,R,299
1772388007.522,R,160
1772388007.652,L,707
1772388014.135,R,292
1772388014.337,R,208
1772388014.458,R,92
1772388015.014,L,79
1772388015.391,L,397
1772388015.486,L,442
1772388015.703,R,310
1772388015.949,R,156
1772388015.999,L,65
1772388016.348,L,234
1772388016.608,R,446
1772388016.772,L,131
1772388021.960,R,515
1772388022.275,L,184
1772388022.471,L,514
1772388022.651,R,205
1772388022.837,R,141
1772388022.994,L,536
1772388023.145,R,169
1772388023.263,L,314
1772388023.379,L,169
1772388023.504,R,647
1772388024.041,L,448
1772388024.368,R,183
1772388024.557,R,492
1772388024.730,L,210
1772388024.895,L,167
1772388025.065,R,569
1772388025.186,L,163
1772388025.316,R,278
1772388025.456,R,166
1772388025.572,L,676
1772388026.081,R,622
1772388026.419,L,193
1772388026.586,L,539
1772388026.764,R,212
1772388026.938,R,156
1772388027.097,L,489
1772388027.227,R,182
1772388027.358,L,362
1772388027.478,L,161
1772388027.606,R,682
1772388028.095,L,559
1772388028.414,R,195
1772388028.591,R,474
1772388028.772,L,224
1772388028.936,L,150
1772388029.098,R,456
1772388029.236,L,159
1772388029.339,R,297
1772388029.489,R,155
1772388029.600,L,656
1772388036.088,R,540
1772388036.410,L,188
1772388036.608,L,446
1772388036.784,R,180
1772388036.970,R,139
1772388037.134,L,476
1772388037.259,R,160
1772388037.390,L,288
1772388037.527,L,184
1772388037.653,R,659
1772388038.171,L,462
1772388038.490,R,186
1772388038.672,R,552
1772388038.860,L,217
1772388039.035,L,139
1772388039.202,R,539
1772388039.340,L,153
1772388039.445,R,315
1772388039.573,R,178
1772388039.701,L,629
1772388040.220,R,496
1772388040.534,L,165
1772388040.706,L,428
1772388040.898,R,240
1772388041.077,R,142
1772388041.231,L,469
1772388041.345,R,149
1772388041.480,L,286
1772388041.611,L,174
1772388041.726,R,592
1772388042.245,L,521
1772388042.554,R,174
1772388042.732,R,449
1772388042.897,L,201
1772388043.074,L,138
1772388043.237,R,520
1772388043.354,L,174
1772388043.472,R,288
1772388043.601,R,171
1772388043.719,L,578
