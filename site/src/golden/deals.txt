1: 13Y 11R! 10R 9s 8Y! 2R! | 15R 10Y 8Y!! 4R! 2R! | 15s 9R! 7s 4Y! 3Y! 1R | 8Y 6s 5s 4R 2R!! 1Y!! | 15Y 11s 6R! 3Y!! 1s
2: 13Y 11R! 10R 9s 8Y! 2R! | 15Y 9R! 5s 3Y! 1R!! | 15s 9R! 8s 4Y 3R 2Y!! | 12R 6Y 4R! 3Y!! 2Y | 15R 9Y!! 8Y 7Y 2R 1R!
3: 13s 9Y! 8R!! 7Y 5R! 1Y | 15Y 10R 8R!! 4Y! 2Y! | 15s 9R!! 7s 5R 2Y 1Y!! | 12Y 8s 7R 5Y! 4R!! 1Y | 14R 9Y! 8Y! 7s 2R!
4: 14Y 8R! 6Y 3R!! 2s | 11Y 9s 6R! 5R 3s 1Y!! | 15s 9R!! 7s 5R 2Y 1Y!! | 15Y 11s 8R 5Y! 4R!! 2s | 13s 11R! 10Y 4s 3Y!!
5: 11Y 9R! 8s 7R! 4Y! 2s | 15R 9Y! 5s 3R! 1Y!! | 12s 7R! 6s 5Y 1Y!! | 15Y 10Y 8R!! 7R 4s 3Y! | 14Y 9R! 8R! 7s 2Y!
6: 13R 11Y! 10Y 9s 8R! 2Y! | 12R 6Y!! 5s 4Y 3Y!! 1R! | 15s 9R! 8s 4Y 3R 2Y!! | 8Y 6s 5s 4R 2R!! 1Y!! | 15s 10Y! 8s 6s 3s 1R!!
7: 11R 9Y! 8s 7Y! 4R! 2s | 15R 10Y 8Y!! 4R! 2R! | 15s 9Y! 8s 4R 3Y 2R!! | 13Y 7s 6R 4R!! 2Y!! | 15s 10R! 8s 6s 3s 1Y!!
8: 12s 6R! 5Y!! 4R 1Y! | 11R 9s 6Y! 5Y 3s 1R!! | 15s 11s 4R!! 2Y! 1s | 11R 8Y! 5Y! 2R 1R! | 15R 9Y!! 8Y 7Y 2R 1R!
9: 14Y 8R! 6Y 3R!! 2s | 12R 6Y!! 5s 4Y 3Y!! 1R! | 15s 9R! 7s 4Y! 3Y! 1R | 15R 11s 10Y! 8R 6R 2Y!! | 15Y 11s 6R! 3Y!! 1s
10: 12s 6R! 5Y!! 4R 1Y! | 15s 8s 7R! 3R!! 1Y! | 13s 11s 5Y! 2R! 1Y! | 12R 8s 7Y 5R! 4Y!! 1R | 15Y 11s 6R! 3Y!! 1s
11: 12s 6Y! 5R!! 4Y 1R! | 15s 8s 7R! 3R!! 1Y! | 15s 9Y!! 7s 5Y 2R 1R!! | 12R 6Y 4R! 3Y!! 2Y | 13s 8Y! 5s 3s 2R!! 1s
12: 12s 6R! 5Y!! 4R 1Y! | 12R 6Y!! 5s 4Y 3Y!! 1R! | 15s 9Y!! 7s 5Y 2R 1R!! | 8R 6s 5s 4Y 2Y!! 1R!! | 10R 8s 5Y! 4R!! 1Y
13: 13s 9Y! 8R!! 7Y 5R! 1Y | 13Y 11R!! 7s 4Y! 3R!! 2s | 13s 10s 5R!! 4R 2Y!! 1Y | 12Y 6R 4Y! 3R!! 2R | 14R 9Y! 8Y! 7s 2R!
14: 12Y 8R!! 7s 6R! 1Y! | 10Y 7s 5s 3R 2R!! 1Y! | 15s 9R!! 7s 5R 2Y 1Y!! | 8Y 6s 5s 4R 2R!! 1Y!! | 15R 9Y!! 8Y 7Y 2R 1R!
15: 15R 9Y!! 8s 7s 5Y! 1R! | 15s 8s 7Y! 3Y!! 1R! | 12s 7R! 6s 5Y 1Y!! | 15R 10R 8Y!! 7Y 4s 3R! | 15s 11R! 8Y 4R 2Y!! 1R
16: 12R 8Y!! 7s 6Y! 1R! | 15s 11s 10Y! 9R!! 3R! | 13s 11s 5R! 2Y! 1R! | 13R 7s 6Y 4Y!! 2R!! | 13s 11R! 10Y 4s 3Y!!
17: 11Y 9R! 8s 7R! 4Y! 2s | 15s 11s 10Y! 9R!! 3R! | 15s 9Y!! 7s 5Y 2R 1R!! | 15R 10R 8Y!! 7Y 4s 3R! | 15R 9Y!! 8Y 7Y 2R 1R!
18: 12s 6Y! 5R!! 4Y 1R! | 13R 11Y!! 7s 4R! 3Y!! 2s | 15s 9Y! 8s 4R 3Y 2R!! | 8R 6s 5s 4Y 2Y!! 1R!! | 10R 8s 5Y! 4R!! 1Y
19: 14Y 8R! 6Y 3R!! 2s | 15Y 10R 8R!! 4Y! 2Y! | 15s 9R!! 7s 5R 2Y 1Y!! | 12Y 6R 4Y! 3R!! 2R | 15s 10Y! 8s 6s 3s 1R!!
20: 15R 9Y!! 8s 7s 5Y! 1R! | 15s 8s 7R! 3R!! 1Y! | 15s 9R! 7s 4Y! 3Y! 1R | 15Y 11s 8R 5Y! 4R!! 2s | 13s 11R! 10Y 4s 3Y!!
21: 15R 9Y!! 8s 7s 5Y! 1R! | 15s 11s 10Y! 9R!! 3R! | 13s 10s 5Y!! 4Y 2R!! 1R | 11R 8Y! 5Y! 2R 1R! | 13s 8R! 5s 3s 2Y!! 1s
22: 12s 6R! 5Y!! 4R 1Y! | 13Y 11R!! 7s 4Y! 3R!! 2s | 15s 11s 4Y!! 2R! 1s | 8R 6s 5s 4Y 2Y!! 1R!! | 13s 11Y! 10R 4s 3R!!
23: 12Y 8R!! 7s 6R! 1Y! | 15s 11s 10Y! 9R!! 3R! | 15s 11s 4Y!! 2R! 1s | 12Y 8s 7R 5Y! 4R!! 1Y | 15s 11R! 8Y 4R 2Y!! 1R
24: 13Y 11R! 10R 9s 8Y! 2R! | 13R 11Y!! 7s 4R! 3Y!! 2s | 13s 11s 5R! 2Y! 1R! | 15Y 11s 8R 5Y! 4R!! 2s | 14R 9Y! 8Y! 7s 2R!
25: 14Y 8R! 6Y 3R!! 2s | 13Y 11R!! 7s 4Y! 3R!! 2s | 15s 10s 7Y!! 5R 3R! | 8Y 6s 5s 4R 2R!! 1Y!! | 15s 10Y! 8s 6s 3s 1R!!
26: 13s 9R! 8Y!! 7R 5Y! 1R | 12R 6Y!! 5s 4Y 3Y!! 1R! | 13s 11s 5R! 2Y! 1R! | 12Y 6R 4Y! 3R!! 2R | 15s 10Y! 8s 6s 3s 1R!!
27: 13Y 11R! 10R 9s 8Y! 2R! | 10R 7s 5s 3Y 2Y!! 1R! | 15s 9R! 7s 4Y! 3Y! 1R | 15Y 10Y 8R!! 7R 4s 3Y! | 14Y 9R! 8R! 7s 2Y!
28: 15Y 9R!! 8s 7s 5R! 1Y! | 11R 9s 6Y! 5Y 3s 1R!! | 15s 9R! 7s 4Y! 3Y! 1R | 12Y 8s 7R 5Y! 4R!! 1Y | 15s 11Y! 8R 4Y 2R!! 1Y
29: 14Y 8R! 6Y 3R!! 2s | 15Y 9R! 5s 3Y! 1R!! | 15s 9Y! 7s 4R! 3R! 1Y | 8Y 6s 5s 4R 2R!! 1Y!! | 13s 8R! 5s 3s 2Y!! 1s
30: 13R 11Y! 10Y 9s 8R! 2Y! | 15R 10Y 8Y!! 4R! 2R! | 15s 9Y!! 7s 5Y 2R 1R!! | 15R 11s 8Y 5R! 4Y!! 2s | 13s 8R! 5s 3s 2Y!! 1s
31: 13Y 7s 5R!! 4Y!! 3s | 15s 8s 7Y! 3Y!! 1R! | 15s 11s 4R!! 2Y! 1s | 15R 10R 8Y!! 7Y 4s 3R! | 15s 10R! 8s 6s 3s 1Y!!
32: 15R 9Y!! 8s 7s 5Y! 1R! | 15Y 9R! 5s 3Y! 1R!! | 12s 7R! 6s 5Y 1Y!! | 11R 8Y! 5Y! 2R 1R! | 15s 10R! 8s 6s 3s 1Y!!
33: 12Y 8R!! 7s 6R! 1Y! | 15s 11s 10Y! 9R!! 3R! | 15s 9Y! 7s 4R! 3R! 1Y | 15Y 11s 10R! 8Y 6Y 2R!! | 14Y 9R! 8R! 7s 2Y!
34: 13Y 7s 5R!! 4Y!! 3s | 15R 10Y 8Y!! 4R! 2R! | 15s 11s 4R!! 2Y! 1s | 15Y 10Y 8R!! 7R 4s 3Y! | 15R 11s 6Y! 3R!! 1s
35: 15Y 9R!! 8s 7s 5R! 1Y! | 11Y 9s 6R! 5R 3s 1Y!! | 15s 9Y! 8s 4R 3Y 2R!! | 15R 11s 10Y! 8R 6R 2Y!! | 15s 10Y! 8s 6s 3s 1R!!
36: 12s 6Y! 5R!! 4Y 1R! | 15R 10Y 8Y!! 4R! 2R! | 15s 10s 7Y!! 5R 3R! | 15Y 11s 8R 5Y! 4R!! 2s | 15s 10R! 8s 6s 3s 1Y!!
37: 13R 11Y! 10Y 9s 8R! 2Y! | 15s 11s 10R! 9Y!! 3Y! | 15s 10s 7Y!! 5R 3R! | 8Y 6s 5s 4R 2R!! 1Y!! | 15s 10R! 8s 6s 3s 1Y!!
38: 12s 6Y! 5R!! 4Y 1R! | 15R 10Y 8Y!! 4R! 2R! | 15s 9R! 7s 4Y! 3Y! 1R | 15Y 11s 10R! 8Y 6Y 2R!! | 13s 11Y! 10R 4s 3R!!
39: 13R 7s 5Y!! 4R!! 3s | 10Y 7s 5s 3R 2R!! 1Y! | 15s 11s 4R!! 2Y! 1s | 15Y 10Y 8R!! 7R 4s 3Y! | 15s 11R! 8Y 4R 2Y!! 1R
40: 12Y 8R!! 7s 6R! 1Y! | 13R 11Y!! 7s 4R! 3Y!! 2s | 13s 11s 5Y! 2R! 1Y! | 12R 6Y 4R! 3Y!! 2Y | 13s 11R! 10Y 4s 3Y!!
20270108: 14Y 8R! 6Y 3R!! 2s | 15s 11s 10Y! 9R!! 3R! | 15s 9R! 7s 4Y! 3Y! 1R | 12R 8s 7Y 5R! 4Y!! 1R | 15Y 11s 6R! 3Y!! 1s
4294967297: 15R 9Y!! 8s 7s 5Y! 1R! | 12Y 6R!! 5s 4R 3R!! 1Y! | 15s 10s 7Y!! 5R 3R! | 11Y 8R! 5R! 2Y 1Y! | 15s 10R! 8s 6s 3s 1Y!!
9007199254740993: 13s 9R! 8Y!! 7R 5Y! 1R | 15s 11s 10Y! 9R!! 3R! | 15s 9Y! 7s 4R! 3R! 1Y | 12Y 6R 4Y! 3R!! 2R | 14Y 9R! 8R! 7s 2Y!
9223372036854775807: 14Y 8R! 6Y 3R!! 2s | 15s 11s 10Y! 9R!! 3R! | 15s 10s 7Y!! 5R 3R! | 11Y 8R! 5R! 2Y 1Y! | 13s 11R! 10Y 4s 3Y!!
