text 0 0 2400 1440
photo 816 490 1568 930
text 1600 490 784 930
