35 81 625
47 3209 1681
100 3913 639
118 3695 690
146 599 1472
213 1037 983
250 104 1109
256 570 818
307 2885 2
349 1731 905
357 2881 2014
427 2792 1469
481 1224 1983
610 750 1569
730 2506 2039
740 3279 176
751 472 1813
813 2235 544
819 765 114
884 1300 1042
891 3685 1044
972 1087 570
1101 3471 1564
1133 513 531
1135 565 1466
1148 1051 180
1219 1695 573
1221 534 518
1238 3763 1750
1241 2322 1730
1246 3411 992
1299 3182 1877
1307 3137 1809
1308 2160 345
1350 2989 84
1395 3835 547
1418 2248 1440
1449 606 1856
1556 2089 1069
1604 2562 158
1637 2067 994
1645 1343 2022
1686 2762 887
1711 850 1815
1724 1135 984
1736 2928 676
1744 3110 1229
1756 3371 1103
1774 143 1442
1774 1729 60
1832 336 547
1853 816 1162
1891 896 942
1970 2942 1472
1976 1563 585
2044 448 1279
2076 1954 205
2085 15 248
2092 3448 1378
2113 100 1323
2243 2111 659
2324 3651 1225
2327 443 1654
2353 4087 528
2364 2018 1832
2407 3343 903
2421 2444 921
2444 1444 666
2480 3634 1529
2518 1010 167
2550 2061 731
2595 3469 1829
2702 572 514
2726 2955 1457
2788 1193 1776
2793 2910 1998
2836 2693 2039
2841 3875 1986
2864 2479 1148
2894 1691 408
2904 1700 37
2919 1109 2015
2923 3434 461
3017 2095 1509
3018 1647 1918
3109 2302 1808
3127 1800 241
3139 3415 358
3165 3709 412
3286 2509 479
3307 3616 1631
3350 3050 2023
3421 687 809
3480 1005 1141
3546 674 667
3560 2236 513
3590 2812 1498
3623 1841 624
3632 525 809
3792 3440 1856
3806 4013 1090
3843 1516 2017
3855 1387 1240
3878 1651 212
3881 96 791
3908 1750 1206
3922 922 844
3930 3739 1900
3969 4036 481
3973 2599 1735
4036 3054 1311
4055 1548 345
4095 1332 1785
4119 3503 1983
4160 3708 238
4180 3050 866
4209 3901 1184
4214 3766 601
4252 230 1378
4404 813 879
4411 2554 1254
4435 3487 928
4448 2819 1356
4460 3870 1635
4467 3952 1559
4505 4000 333
4515 291 154
4515 427 80
4587 2627 980
4594 2451 1966
4686 2258 1076
4710 178 1670
4788 3527 1636
4798 1028 1400
4825 142 497
4828 3485 569
4854 2520 1545
4883 1004 42
4899 3611 1699
4945 34 1950
5026 1096 1308
5079 2175 736
5084 2162 1155
5140 2481 1711
5161 1261 618
5169 3971 1314
5179 2157 160
5189 1007 426
5192 3014 1869
5192 3839 1603
5271 3853 800
5293 1615 1854
5295 198 147
5306 1546 417
5312 1618 1179
5354 2198 508
5378 3214 945
5404 2869 911
5556 2231 452
5590 638 1870
5630 2306 1858
5662 1776 1592
5687 2190 119
5745 3016 1217
5789 3456 62
5797 1305 1096
5845 3338 552
5856 2735 517
5867 375 266
5894 3420 1436
5939 423 649
5988 1377 293
6002 1283 266
6089 2954 1541
6100 2812 1732
6113 2824 365
6114 1568 1397
6139 1972 689
6141 16 388
6223 1381 996
6239 3217 389
6244 8 913
6333 2962 396
6349 3832 1966
6364 265 1855
6377 2133 805
6420 3917 1196
6422 2880 1529
6456 3393 698
6461 384 58
6470 3550 676
6509 3833 1484
6565 551 1072
6571 3357 502
6583 2627 1728
6628 2124 1150
6638 14 329
6654 3918 1289
6679 2481 716
6712 1572 1891
6777 856 949
6799 2746 621
6808 530 1146
6813 1193 321
6844 1624 2033
6862 2279 1315
6863 485 1418
6863 3818 704
6880 613 770
6886 175 560
6901 936 563
6912 2961 1402
6949 1374 1819
6972 1878 389
6978 2493 77
7027 3221 1386
7055 2393 1503
7061 90 754
7067 632 1027
7199 155 1678
7303 1292 1011
7359 2592 1124
7362 3790 1733
7459 130 647
7461 1549 1987
7478 3929 285
7482 3972 1986
7484 62 297
7490 1334 671
7527 1638 1802
7578 1875 568
7648 1673 1241
7695 3046 852
7751 2827 823
7776 710 1590
7860 488 1230
7865 2340 361
7935 1096 1107
7940 2254 1175
7962 3383 1939
7972 1817 1871
7976 2234 1005
7977 2884 1042
8046 3156 1104
8046 3716 1356
8069 1398 1231
8095 1724 237
8146 189 1633
8177 1051 412
8182 3240 1179

16 3831 1986
18 2920 46
67 79 627
75 3230 1674
147 3708 685
178 595 1480
252 1023 981
284 108 1107
299 557 818
381 1733 903
382 2889 2017
453 2797 1474
514 1211 1986
643 733 1568
744 2503 2037
777 3290 177
793 472 1814
831 2239 548
860 750 106
910 1305 1024
935 3696 1045
1008 1075 572
1134 65 281
1140 3476 1556
1171 1051 172
1176 517 526
1183 560 1473
1240 1692 575
1257 2322 1722
1269 540 528
1279 3407 992
1282 3759 1760
1327 2168 339
1332 3173 1888
1336 3140 1811
1391 2983 81
1437 2240 1433
1442 3835 546
1487 613 1839
1582 2093 1081
1629 2555 156
1656 2064 997
1676 1347 2025
1716 2755 884
1745 864 1818
1752 1146 979
1769 2907 669
1789 3100 1224
1802 3354 1110
1804 1741 55
1818 131 1437
1874 347 541
1884 834 1158
1924 908 942
2002 2932 1466
2007 1562 570
2077 455 1281
2108 1955 223
2121 24 243
2124 3438 1389
2138 106 1330
2287 2115 657
2292 1061 1111
2353 457 1661
2362 3633 1217
2373 4077 528
2390 2014 1832
2440 3330 895
2461 2436 924
2480 1446 663
2507 3635 1529
2546 1035 158
2592 2061 731
2620 3468 1822
2729 568 516
2812 1189 1779
2824 2917 1999
2868 3879 1978
2876 2687 2033
2903 2475 1147
2941 1687 403
2948 3427 458
2950 1707 42
2959 1120 2010
3053 1655 1913
3055 2100 1516
3143 2304 1803
3165 3414 350
3168 1797 235
3181 3709 427
3330 3617 1630
3335 2511 469
3386 3054 2026
3445 684 812
3508 995 1146
3582 678 676
3606 2237 520
3628 2821 1504
3655 506 816
3656 1844 622
3824 3452 1856
3828 4016 1093
3885 1515 2019
3895 1381 1252
3907 1652 205
3910 92 793
3940 1742 1209
3942 905 848
3942 3578 1608
3970 3744 1912
3999 4035 486
4001 2601 1737
4063 3061 1304
4088 1550 338
4123 1322 1784
4153 3507 1982
4189 3716 236
4208 3070 872
4239 3906 1169
4251 3774 599
4290 221 1375
4410 2539 332
4438 2562 1255
4444 796 873
4464 3492 932
4467 2829 1363
4503 3871 1624
4510 3955 1550
4533 3987 334
4551 282 156
4609 2639 980
4623 2449 1964
4698 2259 1082
4755 174 1664
4830 1024 1390
4831 3535 1625
4863 143 491
4874 3482 570
4878 2525 1549
4912 999 43
4924 3613 1687
4981 41 1946
5062 1088 1296
5105 2174 731
5109 2155 1154
5164 2485 1706
5187 1252 619
5208 2161 159
5215 3973 1321
5219 1009 434
5240 3844 1594
5301 1620 1843
5318 3851 805
5322 1554 418
5335 1616 1186
5338 186 145
5375 2194 504
5428 3202 946
5448 2856 903
5589 2227 448
5636 654 1874
5656 2308 1857
5679 1780 1575
5707 2197 112
5772 3013 1207
5817 1308 1097
5833 3442 60
5876 3325 549
5900 2731 521
5905 385 264
5934 3397 1432
5976 429 651
6019 1393 292
6036 1285 269
6113 2941 1557
6133 2798 1727
6138 2810 366
6143 1574 1395
6166 1970 690
6177 16 389
6274 5 924
6274 1393 988
6277 3202 386
6360 2953 385
6380 258 1859
6381 3834 1960
6417 2131 806
6447 2879 1525
6454 3920 1180
6478 3376 692
6491 395 53
6497 3544 690
6534 3825 1475
6586 542 1064
6601 3344 497
6611 2612 1721
6661 17 332
6668 2124 1155
6673 3924 1296
6718 2483 721
6746 1584 1897
6806 859 961
6827 2733 625
6836 534 1146
6843 1206 326
6884 492 1422
6886 1631 2024
6893 3823 698
6899 620 771
6909 179 570
6912 2295 1317
6930 935 566
6945 2962 1403
6998 1384 1829
7014 1888 392
7027 2494 78
7062 3221 1383
7077 95 746
7085 634 1024
7102 2401 1497
7225 154 1683
7332 1287 1014
7379 3796 1735
7407 2597 1127
7489 123 657
7496 3933 273
7499 1550 1985
7506 60 295
7506 3976 1973
7528 1343 677
7574 1635 1799
7624 1862 576
7684 1675 1243
7724 3057 853
7787 2834 816
7807 1876 1107
7816 699 1588
7885 482 1228
7903 2349 352
7957 1074 1110
7974 2256 1173
7997 3400 1940
8007 1805 1869
8018 2229 1000
8022 2891 1046
8076 3720 1360
8083 3171 1102
8112 1385 1231
8132 1722 236
8181 181 1627

24 3646 508
42 3825 1991
52 2926 46
97 76 628
103 3250 1667
177 3721 679
213 590 1487
291 1009 978
316 111 1104
343 544 819
408 2895 2021
412 1737 900
477 2802 1481
549 1198 1988
674 717 1568
755 2500 2035
815 3299 178
836 473 1815
850 2245 550
902 737 98
933 1312 1007
982 3704 1047
1044 1063 574
1181 65 277
1181 3483 1549
1194 1051 163
1220 522 520
1232 557 1481
1259 1690 576
1273 2321 1714
1312 3400 993
1316 546 538
1326 3755 1768
1347 2177 335
1364 3161 1899
1366 3143 1816
1434 2974 77
1456 2233 1427
1489 3833 547
1525 622 1820
1607 2098 1093
1655 2548 154
1675 2059 1002
1705 1351 2026
1746 2747 882
1779 878 1821
1779 1158 974
1802 2884 662
1832 1753 51
1833 3092 1219
1849 3337 1119
1862 119 1433
1914 850 1153
1915 360 536
1958 921 944
2033 2921 1460
2038 1562 555
2111 462 1283
2140 1954 239
2155 35 238
2158 3428 1399
2161 112 1334
2323 1078 1106
2333 2119 656
2378 472 1668
2393 4066 526
2398 3616 1209
2417 2011 1830
2472 3317 887
2500 2430 926
2518 1446 659
2531 3635 1527
2576 1062 150
2634 2059 730
2645 3466 1815
2755 564 518
2835 1185 1782
2854 2925 2001
2895 3881 1970
2915 2682 2029
2943 2471 1147
2972 3419 457
2989 1685 398
2996 1712 47
2998 1130 2005
3089 1662 1907
3095 2104 1524
3177 2307 1797
3190 3413 342
3197 3708 441
3209 1795 231
3352 3618 1629
3384 2516 461
3421 3058 2029
3469 680 815
3536 984 1150
3616 678 686
3651 2240 527
3662 2830 1512
3678 487 823
3688 1848 618
3843 290 435
3850 4018 1096
3927 1514 2020
3936 1376 1263
3937 1650 198
3941 86 795
3962 888 852
3972 1734 1212
3974 3590 1610
4011 3748 1923
4028 2605 1740
4028 4034 494
4092 3068 1297
4124 1552 330
4150 1311 1784
4187 3512 1981
4219 3725 234
4235 3090 880
4269 3911 1155
4289 3783 597
4329 217 1370
4441 2545 341
4465 2571 1255
4483 779 868
4484 2840 1370
4494 3497 935
4547 3874 1613
4552 3956 1543
4560 3974 333
4588 274 158
4632 2651 980
4650 2446 1963
4710 2258 1089
4802 168 1661
4861 1021 1378
4876 3542 1614
4901 142 485
4902 2532 1550
4921 3478 571
4944 995 46
4948 3615 1677
5017 48 1942
5098 1080 1284
5131 2175 725
5135 2150 1154
5188 2490 1701
5213 1247 618
5239 2166 156
5248 1010 441
5260 3975 1328
5289 3848 1585
5311 1624 1830
5340 1561 418
5358 1616 1195
5365 3847 810
5380 175 145
5396 2190 501
5476 3189 948
5490 2843 895
5622 2223 444
5681 673 1875
5683 2310 1857
5693 1785 1559
5727 2202 106
5799 3011 1197
5836 1311 1099
5875 3427 57
5907 3311 546
5942 396 263
5945 2726 523
5975 3372 1430
6011 438 653
6050 1410 290
6070 1285 272
6137 2929 1573
6165 2794 368
6168 2784 1722
6172 1581 1393
6193 1969 690
6214 14 390
6303 1 936
6315 3187 384
6327 1404 980
6386 2943 372
6398 251 1860
6414 3836 1954
6457 2128 806
6472 2878 1522
6488 3922 1162
6500 3359 687
6521 404 46
6524 3538 706
6559 3819 1466
6607 533 1056
6632 3330 491
6639 2595 1712
6681 23 334
6692 3932 1302
6708 2125 1161
6757 2488 726
6782 1595 1905
6835 864 970
6854 2720 629
6863 537 1147
6874 1217 330
6904 502 1426
6918 625 773
6923 3826 693
6928 1638 2012
6933 182 577
6963 2310 1320
6977 2962 1404
7049 1393 1840
7057 1898 395
7079 2496 81
7094 101 740
7097 3222 1381
7104 636 1023
7148 2408 1491
7253 152 1690
7361 1284 1017
7395 3802 1737
7455 2603 1128
7514 3937 262
7518 116 667
7525 59 293
7531 3980 1961
7538 1550 1982
7565 1353 685
7620 1630 1795
7669 1848 586
7721 1676 1245
7752 3066 854
7823 2842 808
7850 1875 1111
7857 689 1587
7910 476 1228
7941 2359 342
7978 1053 1114
8005 2258 1173
8032 3417 1941
8042 1792 1869
8062 2225 994
8065 2900 1050
8107 3725 1364
8122 3187 1098
8148 492 883
8154 1373 1230
8168 1720 237

4 548 849
11 2207 696
62 3646 506
69 3820 1997
86 2933 45
129 72 630
132 3269 1661
207 3734 674
247 586 1496
329 995 977
350 115 1102
387 532 819
432 2903 2024
444 1740 898
502 2808 1487
582 1185 1992
707 702 1566
767 2496 2032
853 3310 179
869 2250 553
878 474 1816
945 725 92
959 1319 989
1026 3713 1046
1079 1053 575
1216 1052 155
1221 3487 1539
1229 63 273
1263 527 515
1280 553 1489
1280 1687 577
1289 2322 1705
1346 3395 993
1363 554 548
1366 2185 330
1369 3750 1778
1396 3151 1911
1397 3146 1819
1475 2966 74
1476 2226 1420
1535 3833 546
1562 630 1802
1633 2102 1105
1679 2542 152
1695 2056 1006
1776 2739 879
1805 1168 969
1813 891 1825
1835 2861 654
1862 1765 47
1878 3084 1215
1894 3320 1126
1904 107 1429
1944 867 1150
1956 371 531
1991 933 945
2064 2911 1454
2069 1562 540
2144 470 1285
2173 1955 256
2187 118 1340
2190 46 232
2190 3416 1410
2356 1095 1101
2379 2122 654
2404 488 1673
2413 4056 526
2434 3599 1201
2445 2006 1830
2505 3305 879
2540 2424 927
2555 1447 656
2559 3636 1525
2606 1088 142
2671 3465 1807
2675 2059 731
2782 560 521
2859 1181 1785
2883 2933 2003
2890 230 1157
2921 3885 1962
2955 2677 2024
2982 2467 1146
2997 3411 453
3038 1683 394
3039 1140 2000
3042 1716 52
3124 1669 1901
3134 2108 1532
3212 2310 1792
3213 3709 454
3216 3411 334
3249 1791 225
3376 3620 1628
3433 2518 452
3457 3063 2032
3492 676 817
3564 974 1156
3651 679 695
3695 2241 535
3698 2840 1518
3701 469 831
3720 1851 616
3868 278 446
3872 4022 1099
3966 1649 191
3969 1511 2022
3972 81 797
3976 1370 1274
3981 870 857
4002 1727 1215
4007 3602 1612
4053 3752 1936
4056 2607 1742
4059 4033 500
4119 3074 1291
4158 1554 322
4179 1300 1783
4221 3515 1981
4249 3734 231
4261 3110 887
4300 3917 1140
4326 3792 595
4368 210 1366
4471 2549 349
4491 2579 1256
4504 2849 1378
4523 3500 939
4525 763 862
4588 3961 332
4591 3876 1603
4596 3958 1536
4626 266 159
4654 2663 979
4678 2443 1961
4722 2258 1094
4848 164 1656
4893 1018 1368
4919 3550 1604
4924 2536 1553
4940 144 480
4968 3474 572
4972 3616 1666
4975 991 49
5053 55 1938
5134 1073 1271
5156 2176 719
5159 2144 1152
5212 2494 1697
5240 1240 618
5269 2171 153
5279 1011 450
5305 3977 1336
5319 1629 1818
5338 3854 1577
5357 1569 417
5379 1614 1202
5412 3844 815
5418 2186 497
5421 164 144
5524 3176 948
5533 2830 887
5656 2219 439
5708 1790 1543
5710 2311 1856
5726 689 1878
5747 2208 99
5826 3008 1188
5856 1314 1102
5917 3412 55
5939 3297 542
5979 407 262
5988 2723 526
6014 3350 1428
6047 445 655
6081 1425 288
6105 1287 276
6162 2914 1590
6190 2779 369
6201 2768 1716
6202 1588 1391
6220 1967 691
6251 14 390
6333 -4 949
6352 3172 381
6379 1417 972
6413 2934 360
6414 246 1865
6445 3838 1948
6497 2125 806
6497 2879 1518
6521 3923 1145
6522 3342 681
6550 3533 721
6551 414 42
6584 3811 1458
6628 524 1047
6663 3317 487
6668 2581 1704
6704 26 337
6711 3940 1310
6748 2124 1167
6798 2492 731
6817 1607 1912
6865 868 981
6882 2708 634
6891 540 1147
6904 1228 335
6925 510 1429
6938 630 773
6954 3832 686
6955 185 585
6970 1643 2001
7011 2963 1405
7014 2326 1321
7098 1907 398
7099 1402 1850
7111 107 731
7123 639 1020
7129 2497 83
7132 3223 1379
7194 2416 1485
7280 149 1695
7390 1278 1020
7411 3808 1739
7501 2609 1130
7532 3940 250
7545 56 291
7548 107 676
7556 3985 1950
7575 1549 1979
7603 1362 691
7666 1625 1792
7712 1835 594
7757 1678 1248
7780 3075 854
7859 2848 800
7894 1874 1115
7897 679 1586
7935 470 1226
7978 2368 333
8000 1031 1118
8038 2261 1170
8065 3434 1941
8076 1779 1869
8103 2220 989
8110 2908 1054
8137 3730 1368
8160 3202 1095
8181 483 878

