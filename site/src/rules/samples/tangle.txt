159.63697668690608 142.66158742136605
115.45956555578444 142.76924375302522
86.0342784651651 152.71651935326562
53.4855670177109 172.02151376654604
23.055870232424535 172.02151376654604
4.819896179586806 172.02151376654604
-12.945170428982944 172.02151376654604
-31.989130286429013 172.02151376654604
-63.34605118701498 175.41801594000168
-104.43436838487992 176.46786027321886
-163.8223769798655 182.55158423785136
-223.41718585812384 184.2840905746489
-250 102.04459697101308
-222.1405818875886 23.29765093742498
-217.96905057742921 -6.00909259504232
-213.0967356627609 -25.75354202176865
-197.67903085857364 -39.62994959766057
-179.23768227821367 -51.887838112693245
-173.5556037294977 -66.42362530475891
-171.020692412444 -77.95490494579377
-176.95968714340873 -64.72680896237482
-185.29242684939814 -52.59022979947559
-197.20883357700797 -41.684137722966526
-212.28827962073075 -28.98224975307405
-216.84163324021503 -10.642369469965008
-220.9231484134205 8.115203854731732
-223.59972973668462 59.0220301241354
-250 99.10258855487882
-250 160.66272895074033
-225.52854398658172 184.2840905746489
-216.0117703585051 184.2840905746489
-146.079910859371 182.55158423785136
-78.70332709474226 176.46786027321886
-51.04679854316496 172.28428228822006
-27.550874267555606 172.02151376654604
-7.335399584576857 172.02151376654604
10.852008186133089 172.02151376654604
28.442797230281762 172.02151376654604
46.95473199974788 172.02151376654604
6.913565642402995 172.02151376654604
-32.168925468278246 120.238567562802
-3.972294927966043 50.58374231311964
-29.373788821822597 -17.541581362611627
-32.18418587681963 -44.86672555938454
-29.39739980851568 -74.01579294943281
-36.7542036353033 -93.0402130482078
-40.30052995901579 -109.5554678639546
-57.23370092742891 -100.18325753001068
-68.00249933096946 -91.43400223966387
-77.9567538282738 -83.54557892596766
-86.9654408099734 -76.40297400877036
-95.02236343768354 -69.38749773489009
-81.88890365341018 -73.50110579623403
-68.46582898338984 -83.17962770051777
-56.44737920033916 -96.55439165584062
-33.03679111932665 -112.88768482315055
0.22712767099650963 -130.2503857400047
17.056356317054718 -135.71684083128625
39.348902874977604 -135.71684083128625
62.450166087819255 -135.71684083128625
64.13005028808013 -121.63670312619612
54.72524357291274 -104.19709692505707
56.61881898728938 -85.50080471617493
48.98535028352784 -75.45589602954263
41.35188157976635 -65.41098734291013
36.87810068495723 -44.36173229054121
49.55903055427122 -45.39892108371972
62.239960423585 -46.43610987689829
79.11451035490967 -49.24112036258789
95.9890602862341 -52.046130848277464
108.88335388432752 -54.320376202419055
121.77764748242086 -56.59462155656057
134.67194108051388 -58.86886691070209
147.5662346786068 -61.14311226484362
166.46530042785722 -64.84943489832114
185.3643661771068 -68.55575753179873
199.9063909553789 -74.46260624696053
214.44841573365053 -80.36945496212246
214.44841573365053 -64.45910462512715
214.44841573365053 -48.54875428813154
214.44841573365053 -27.362065656848632
210.96513178406556 -11.797297834323613
207.48184783448045 3.7674699882013787
202.70448763678505 14.880167256154051
197.92712743908993 25.992864524106682
193.14976724139424 37.19548795607973
188.37240704369881 48.39811138805284
178.4711528876253 67.03443695819412
167.34563095027923 85.48254921523832
163.94618523271424 101.71382165305019
161.88068335426902 119.00615865666002
160.18447845525796 132.06873346051577
157.41869322978573 142.66158742136605
177.90949484519342 142.66158742136605
190.23985846584515 140.89299046321594
199.49470517528243 122.20728982972398
208.85169685036527 109.01265823142208
214.44841573365053 95.53288419793633
214.44841573365053 80.20541909970727
214.44841573365053 64.87795400147866
214.44841573365053 49.55048890324956
214.44841573365053 34.2230238050204
214.44841573365053 13.241041601884142
214.44841573365053 -7.740940601252059
214.44841573365053 -23.453170036348656
214.44841573365053 -37.50255025556004
214.44841573365053 -23.510870305909155
214.44841573365053 -9.79366690732285
214.44841573365053 7.31637256947808
214.44841573365053 21.932343338193807
214.44841573365053 36.548314106909686
214.44841573365053 50.96954427139118
214.44841573365053 65.41007725229682
214.44841573365053 80.04881375688258
214.44841573365053 94.70738546772506
214.20064378841857 115.32144555812549
214.44841573365053 138.05165180189925
214.44841573365053 119.09924917724743
214.44841573365053 100.890217995646
214.44841573365053 80.8642015823704
214.44841573365053 61.75317350274586
214.44841573365053 50.48264186238939
214.44841573365053 39.237345518914495
214.44841573365053 25.982202001467407
214.44841573365053 10.613163301013492
214.44841573365053 -6.518896554621959
214.44841573365053 -18.303122814670633
214.44841573365053 -30.021159894440313
214.44841573365053 -41.7391969742101
214.44841573365053 -53.03070544162803
214.44841573365053 -64.32221390904607
214.44841573365053 -79.29324085702105
202.5583222118194 -75.01969235994063
182.6981647232192 -70.70448896677716
171.52644766272363 -68.130468541555
160.35473060222924 -65.55644811633287
147.74871375962718 -62.75378568120942
134.8864617094898 -59.95112324608593
125.9721861223092 -53.756687214779596
117.05791053512873 -47.56225118347345
105.0629248455744 -39.4846959494758
92.85768564847771 -31.407140715478107
82.1119895219171 -19.45331572661008
81.02534653040205 3.1254281037213723
80.48202503464464 16.874585848118304
79.93870353888714 30.100213487408272
79.40544102302691 43.58636151435627
78.87217850716678 57.41043407344769
72.13800382051319 70.87445362580763
62.59451927457546 84.65424370066278
58.730524656345594 104.11710699188427
69.90035435701121 124.84073082702804
76.23385481731239 141.92616971279995
83.82875840440154 155.71406507313569
91.88990781144477 147.69747640507373
101.19955225708244 145.79753587852966
111.7460404764487 143.44836208075432
122.88880887773718 142.66158742136605
136.60602253259216 142.66158742136605
150.39856941054592 142.66158742136605
