170 932
136 173
340 614
0 0
584 563
240 888
502 500
93 423
505 504
501 503
274 777
38 387
503 503
505 501
116 298
502 500
468 918
830 576
504 502
500 501
503 504
807 150
822 328
165 118
503 504
500 505
347 439
577 547
501 504
504 505
697 247
503 501
0 0
501 503
12 628
505 501
503 501
987 387
0 0
503 503
500 500
505 505
0 0
502 504
503 500
0 0
162 761
800 948
504 505
503 502
322 102
0 0
503 504
48 313
504 505
502 504
504 504
502 505
0 0
551 218
504 501
0 0
501 505
501 502
0 0
505 501
501 504
283 110
798 720
500 503
502 503
574 899
505 500
229 579
502 505
504 501
847 302
504 503
66 742
848 128
133 8
504 503
504 503
503 505
728 488
637 521
460 400
389 886
578 258
501 502
504 501
503 500
288 18
501 505
500 502
788 106
387 78
504 505
870 38
0 0
302 743
504 503
505 500
505 502
505 503
445 932
17 333
504 504
878 335
349 117
436 60
732 908
0 0
504 106
41 86
273 373
675 646
502 504
128 991
690 98
954 560
505 502
505 505
0 0
78 317
500 503
500 503
0 0
629 601
500 138
496 786
500 502
918 443
504 501
0 0
912 302
906 808
399 303
500 503
605 198
890 997
966 618
502 504
500 504
504 500
505 503
205 355
0 0
503 500
755 305
503 505
505 505
0 0
0 0
245 804
505 504
352 936
503 505
222 985
0 0
471 175
903 857
0 0
503 505
504 504
502 505
500 502
503 503
604 839
0 0
500 504
328 40
518 861
686 14
545 240
160 205
500 501
504 500
825 993
593 564
502 505
0 0
503 502
516 511
305 761
261 376
500 501
320 408
805 947
503 504
500 503
500 503
505 502
703 547
939 961
0 0
610 327
0 0
555 931
501 505
691 589
0 0
501 502
27 10
0 0
503 502
500 503
0 0
600 431
504 501
798 977
117 845
847 888
504 504
505 500
503 502
461 171
865 105
501 500
501 504
563 259
0 0
960 681
947 117
212 667
626 892
922 583
500 503
500 505
502 503
504 504
837 301
587 690
40 192
83 975
505 501
500 501
501 500
502 505
504 502
502 503
501 504
0 0
500 500
218 272
101 210
857 388
505 501
503 504
416 74
502 501
502 504
805 46
503 503
502 500
217 896
500 502
411 921
504 501
501 501
162 426
346 348
0 0
501 500
72 879
501 500
325 40
801 138
0 0
504 503

958 561
582 259
970 619
509 502
506 504
504 502
16 629
509 504
507 506
0 0
508 504
732 489
508 502
509 501
391 79
0 0
222 273
507 506
504 504
507 505
0 0
559 932
0 0
506 505
567 260
508 505
393 887
509 503
508 504
233 580
508 502
508 501
507 505
506 506
505 502
504 502
841 302
608 840
21 334
508 504
0 0
581 548
505 501
507 504
633 602
910 809
0 0
0 0
951 118
874 39
0 0
695 590
505 506
0 0
0 0
415 922
508 504
440 61
504 503
326 103
507 503
507 501
916 303
641 522
31 11
169 119
0 0
509 505
507 502
504 501
508 501
52 314
508 506
504 506
509 503
507 506
278 778
509 505
504 503
508 504
614 328
507 504
907 858
505 505
356 937
851 889
804 949
707 548
505 505
0 0
508 502
504 502
509 504
507 503
826 329
802 721
0 0
507 504
507 505
507 505
507 504
508 503
0 0
549 241
852 129
505 501
216 668
555 219
105 211
309 762
508 506
174 933
506 505
506 502
507 501
679 647
87 976
506 501
132 992
809 47
809 948
505 503
991 388
522 862
0 0
121 846
505 501
504 505
701 248
0 0
630 893
882 336
506 505
508 502
609 199
508 505
504 506
0 0
475 176
277 374
508 505
166 762
504 504
324 409
509 502
509 502
82 318
506 505
265 377
0 0
964 682
504 505
504 139
504 502
0 0
504 504
420 75
140 174
505 505
604 432
504 504
472 919
759 306
507 506
44 193
0 0
508 505
926 584
506 506
508 502
0 0
504 504
520 512
509 501
504 504
0 0
504 503
449 933
505 506
851 303
465 172
505 501
834 577
507 503
861 389
351 440
506 506
329 41
505 504
287 111
306 744
922 444
0 0
464 401
507 502
504 504
591 691
506 504
0 0
829 994
137 9
506 501
249 805
0 0
500 787
292 19
0 0
509 506
344 615
0 0
350 349
792 107
0 0
166 427
97 424
869 106
508 506
509 501
943 962
802 978
690 15
597 565
244 889
403 304
805 139
506 505
0 0
894 998
506 506
509 503
506 506
694 99
509 506
221 897
209 356
45 87
736 909
588 564
504 501
507 503
226 986
508 503
505 503
505 506
120 299
508 506
509 506
505 505
508 505
578 900
811 151
505 503
70 743
76 880
509 502
164 206
332 41
0 0
504 504
505 504
508 107
507 501
507 505
504 503
509 502
42 388
506 501
353 118
508 502
506 504

0 0
914 810
511 505
510 507
510 506
513 505
511 503
124 300
509 506
592 565
510 503
509 504
512 505
453 934
0 0
509 506
213 357
930 585
419 923
508 505
91 977
513 502
926 445
830 330
508 505
513 506
873 107
995 389
511 506
101 425
683 648
508 504
0 0
512 503
513 503
510 507
512 505
508 503
508 507
336 42
595 692
0 0
763 307
170 428
563 933
511 506
511 503
513 505
511 507
281 375
513 503
855 890
513 502
886 337
559 220
109 212
508 506
178 934
511 504
512 504
511 506
173 120
0 0
476 920
330 104
508 505
513 507
512 506
0 0
511 505
865 390
407 305
508 505
511 506
512 503
509 507
125 847
508 503
510 502
513 507
806 979
0 0
0 0
601 566
968 683
512 503
553 242
955 119
230 987
348 616
269 378
0 0
513 506
509 506
510 506
510 506
509 502
136 993
225 898
49 88
46 389
511 507
509 503
509 507
512 503
0 0
512 503
508 504
360 938
296 20
513 503
509 507
513 503
509 504
637 603
512 507
645 523
512 506
582 901
920 304
740 910
511 504
86 319
856 130
509 502
220 669
512 505
0 0
508 504
510 502
705 249
962 562
618 329
833 995
20 630
0 0
0 0
0 0
0 0
253 806
504 788
74 744
168 207
512 507
444 62
511 502
0 0
508 502
0 0
397 888
898 999
974 620
571 261
291 112
357 119
698 100
0 0
513 504
813 949
0 0
585 549
333 42
508 507
511 507
469 173
512 506
0 0
509 502
0 0
508 140
509 505
141 10
511 502
468 402
508 504
526 863
711 549
512 507
512 502
878 40
512 505
510 507
508 503
508 505
510 506
80 881
699 591
313 763
0 0
608 433
508 502
509 506
170 763
510 507
0 0
508 505
511 504
508 505
512 506
0 0
424 76
248 890
634 894
0 0
35 12
855 304
509 505
328 410
508 503
694 16
354 350
511 502
612 841
510 507
0 0
508 506
845 303
586 260
0 0
806 722
282 779
524 513
508 505
509 504
513 504
512 108
237 581
613 200
512 502
736 490
510 505
809 140
226 274
0 0
512 506
838 578
512 504
510 505
511 506
911 859
510 505
48 194
813 48
144 175
510 506
796 108
512 507
355 441
56 315
0 0
512 505
513 503
509 502
513 504
395 80
479 177
512 503
0 0
513 507
513 502
511 505
25 335
310 745
511 505
511 507
947 963
815 152
510 502
511 504
808 950

