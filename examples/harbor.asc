ncols 110
nrows 70
xllcorner 402000
yllcorner 5712000
cellsize 5
NODATA_value -9999
-9999 -9999 -9999 -9999 -9999 -9999 -9999 -9999 -9999 -9999 -9999 -9999 -2.5 -2.5 -2.5 -2.5 -2.5 -2.5 -2.5 -2.5 -2.5 -2.5 -2.5 -2.5 -2.5 -2.5 -2.5 -2.5 -2.5 -2.5 -2.5 -2.5 -2.5 -2.5 -2.5 -2.5 -2.5 -2.5 -2.5 -2.5 -2.5 -2.5 -2.5 -2.5 -2.5 -2.5 -2.5 -2.5 -2.5 -2.5 -2.5 -2.5 -2.5 -2.5 -2.5 -2.5 -2.5 -2.5 -2.5 -2.5 -2.5 -2.5 -2.5 -2.5 -2.5 -2.5 -2.5 -2.5 -2.5 -2.5 -2.5 -2.5 -2.5 -2.5 -2.5 -2.5 -2.5 -2.5 -2.5 -2.5 -2.5 -2.5 -2.5 -2.5 -2.5 -2.5 -2.5 -2.5 -2.5 -2.5 -2.5 -2.5 -2.5 -2.5 -2.5 -2.5 -2.5 -2.5 -2.5 -2.5 -2.5 -2.5 -2.5 -2.5 -2.5 -2.5 -2.5 -2.5 -2.5 -2.5
-9999 -9999 -9999 -9999 -9999 -9999 -9999 -9999 -9999 -9999 -9999 -9999 -2.5 -2.5 -2.5 -2.5 -2.5 -2.5 -2.5 -2.5 -2.5 -2.5 -2.5 -2.5 -2.5 -2.5 -2.5 -2.5 -2.5 -2.5 -2.5 -2.5 -2.5 -2.5 -2.5 -2.5 -2.5 -2.5 -2.5 -2.5 -2.5 -2.5 -2.5 -2.5 -2.5 -2.5 -2.5 -2.5 -2.5 -2.5 -2.5 -2.5 -2.5 -2.5 -2.5 -2.5 -2.5 -2.5 -2.5 -2.5 -2.5 -2.5 -2.5 -2.5 -2.5 -2.5 -2.5 -2.5 -2.5 -2.5 -2.5 -2.5 -2.5 -2.5 -2.5 -2.5 -2.5 -2.5 -2.5 -2.5 -2.5 -2.5 -2.5 -2.5 -2.5 -2.5 -2.5 -2.5 -2.5 -2.5 -2.5 -2.5 -2.5 -2.5 -2.5 -2.5 -2.5 -2.5 -2.5 -2.5 -2.5 -2.5 -2.5 -2.5 -2.5 -2.5 -2.5 -2.5 -2.5 -2.5
-9999 -9999 -9999 -9999 -9999 -9999 -9999 -9999 -9999 -9999 -9999 -9999 -2.5 -2.5 -2.5 -2.5 -2.5 -2.5 -2.5 -2.5 -2.5 -2.5 -2.5 -2.5 -2.5 -2.5 -2.5 -2.5 -2.5 -2.5 -2.5 -2.5 -2.5 -2.5 -2.5 -2.5 -2.5 -2.5 -2.5 -2.5 -2.5 -2.5 -2.5 -2.5 -2.5 -2.5 -2.5 -2.5 -2.5 -2.5 -2.5 -2.5 -2.5 -2.5 -2.5 -2.5 -2.5 -2.5 -2.5 -2.5 -2.5 -2.5 -2.5 -2.5 -2.5 -2.5 -2.5 -2.5 -2.5 -2.5 -2.5 -2.5 -2.5 -2.5 -2.5 -2.5 -2.5 -2.5 -2.5 -2.5 -2.5 -2.5 -2.5 -2.5 -2.5 -2.5 -2.5 -2.5 -2.5 -2.5 -2.5 -2.5 -2.5 -2.5 -2.5 -2.5 -2.5 -2.5 -2.5 -2.5 -2.5 -2.5 -2.5 -2.5 -2.5 -2.5 -2.5 -2.5 -2.5 -2.5
-9999 -9999 -9999 -9999 -9999 -9999 -9999 -9999 -9999 -9999 -9999 -9999 -2.5 -2.5 -2.5 -2.5 -2.5 -2.5 -2.5 -2.5 -2.5 -2.5 -2.5 -2.5 -2.5 -2.5 -2.5 -2.5 -2.5 -2.5 -2.5 -2.5 -2.5 -2.5 -2.5 -2.5 -2.5 -2.5 -2.5 -2.5 -2.5 -2.5 -2.5 -2.5 -2.5 -2.5 -2.5 -2.5 -2.5 -2.5 -2.5 -2.5 -2.5 -2.5 -2.5 -2.5 -2.5 -2.5 -2.5 -2.5 -2.5 -2.5 -2.5 -2.5 -2.5 -2.5 -2.5 -2.5 -2.5 -2.5 -2.5 -2.5 -2.5 -2.5 -2.5 -2.5 -2.5 -2.5 -2.5 -2.5 -2.5 -2.5 -2.5 -2.5 -2.5 -2.5 -2.5 -2.5 -2.5 -2.5 -2.5 -2.5 -2.5 -2.5 -2.5 -2.5 -2.5 -2.5 -2.5 -2.5 -2.5 -2.5 -2.5 -2.5 -2.5 -2.5 -2.5 -2.5 -2.5 -2.5
-9999 -9999 -9999 -9999 -9999 -9999 -9999 -9999 -9999 -9999 -9999 -9999 -2.5 -2.5 -2.5 -2.5 -2.5 -2.5 -2.5 -2.5 -2.5 -2.5 -2.5 -2.5 -2.5 -2.5 -2.5 -2.5 -2.5 -2.5 -2.5 -2.5 -2.5 -2.5 -2.5 -2.5 -2.5 -2.5 -2.5 -2.5 -2.5 -2.5 -2.5 -2.5 -2.5 -2.5 -2.5 -2.5 -2.5 -2.5 -2.5 -2.5 -2.5 -2.5 -2.5 -2.5 -2.5 -2.5 -2.5 -2.5 -2.5 -2.5 -2.5 -2.5 -2.5 -2.5 -2.5 -2.5 -2.5 -2.5 -2.5 -2.5 -2.5 -2.5 -2.5 -2.5 -2.5 -2.5 -2.5 -2.5 -2.5 -2.5 -2.5 -2.5 -2.5 -2.5 -2.5 -2.5 -2.5 -2.5 -2.5 -2.5 -2.5 -2.5 -2.5 -2.5 -2.5 -2.5 -2.5 -2.5 -2.5 -2.5 -2.5 -2.5 -2.5 -2.5 -2.5 -2.5 -2.5 -2.5
-9999 -9999 -9999 -9999 -9999 -9999 -9999 -9999 -9999 -9999 -9999 -9999 -2.5 -2.5 -2.5 -2.5 -2.5 -2.5 -2.5 -2.5 -2.5 -2.5 -2.5 -2.5 -2.5 -2.5 -2.5 -2.5 -2.5 -2.5 -2.5 -2.5 -2.5 -2.5 -2.5 -2.5 -2.5 -2.5 -2.5 -2.5 -2.5 -2.5 -2.5 -2.5 -2.5 -2.5 -2.5 -2.5 -2.5 -2.5 -2.5 -2.5 -2.5 -2.5 -2.5 -2.5 -2.5 -2.5 -2.5 -2.5 -2.5 -2.5 -2.5 -2.5 -2.5 -2.5 -2.5 -2.5 -2.5 -2.5 -2.5 -2.5 -2.5 -2.5 -2.5 -2.5 -2.5 -2.5 -2.5 -2.5 -2.5 -2.5 -2.5 -2.5 -2.5 -2.5 -2.5 -2.5 -2.5 -2.5 -2.5 -2.5 -2.5 -2.5 -2.5 -2.5 -2.5 -2.5 -2.5 -2.5 -2.5 -2.5 -2.5 -2.5 -2.5 -2.5 -2.5 -2.5 -2.5 -2.5
-2.5 -2.5 -2.5 -2.5 -2.5 -2.5 -2.5 -2.5 -2.5 -2.5 -2.5 -2.5 -2.5 -2.5 -2.5 -2.5 -2.5 -2.5 -2.5 -2.5 -2.5 -2.5 -2.5 -2.5 -2.5 -2.5 -2.5 -2.5 -2.5 -2.5 -2.5 -2.5 -2.5 -2.5 -2.5 -2.5 -2.5 -2.5 -2.5 -2.5 -2.5 -2.5 -2.5 -2.5 -2.5 -2.5 -2.5 -2.5 -2.5 -2.5 -2.5 -2.5 -2.5 -2.5 -2.5 -2.5 -2.5 -2.5 -2.5 -2.5 -2.5 -2.5 -2.5 -2.5 -2.5 -2.5 -2.5 -2.5 -2.5 -2.5 -2.5 -2.5 -2.5 -2.5 -2.5 -2.5 -2.5 -2.5 -2.5 -2.5 -2.5 -2.5 -2.5 -2.5 -2.5 -2.5 -2.5 -2.5 -2.5 -2.5 -2.5 -2.5 -2.5 -2.5 -2.5 -2.5 -2.5 -2.5 -2.5 -2.5 -2.5 -2.5 -2.5 -2.5 -2.5 -2.5 -2.5 -2.5 -2.5 -2.5
-2.5 -2.5 -2.5 -2.5 -2.5 -2.5 -2.5 -2.5 -2.5 -2.5 -2.5 -2.5 -2.5 -2.5 -2.5 -2.5 -2.5 -2.5 -2.5 -2.5 -2.5 -2.5 -2.5 -2.5 -2.5 -2.5 -2.5 -2.5 -2.5 -2.5 -2.5 -2.5 -2.5 -2.3 -2.5 -2.5 -2.5 -2.5 -2.5 -2.5 -2.5 -2.5 -2.5 -2.5 -2.5 -2.5 -2.5 -2.5 -2.5 -2.5 -2.5 -2.5 -2.5 -2.5 -2.5 -2.5 -2.5 -2.5 -2.5 -2.5 -2.5 -2.5 -2.5 -2.5 -2.5 -2.5 -2.5 -2.5 -2.5 -2.5 -2.5 -2.5 -2.5 -2.5 -2.5 -2.5 -2.5 -2.5 -2.5 -2.5 -2.5 -2.5 -2.5 -2.5 -2.5 -2.5 -2.5 -2.5 -2.5 -2.5 -2.5 -2.5 -2.5 -2.5 -2.5 -2.5 -2.5 -2.5 -2.5 -2.5 -2.5 -2.5 -2.5 -2.5 -2.5 -2.5 -2.5 -2.5 -2.5 -2.5
-2.5 -2.5 -2.5 -2.5 -2.5 -2.5 -2.5 -2.5 -2.5 -2.5 -2.5 -2.5 -2.5 -2.5 -2.5 -2.5 -2.5 -2.5 -2.5 -2.5 -2.5 -2.5 -2.5 -2.5 -2.5 -2.5 -2.5 -2.5 -2.5 -2.5 -2.5 -2.2 -1.9 -1.6 4.2 4.2 4.2 4.2 4.3 4.3 4.4 4.4 4.5 4.5 4.5 4.5 4.5 4.5 4.5 4.5 4.4 4.3 4.3 4.2 4.1 4.0 3.9 3.8 3.8 3.7 3.7 3.7 3.7 3.7 3.7 3.8 3.9 3.9 4.0 4.1 4.3 4.4 4.5 4.5 4.6 4.7 4.7 4.8 4.8 4.7 4.7 4.7 4.6 4.5 4.5 4.4 4.3 4.2 4.2 4.1 4.1 4.0 4.0 4.0 4.0 4.0 4.1 4.1 4.1 4.2 4.2 4.3 -2.5 -2.5 -2.5 -2.5 -2.5 -2.5 -2.5 -2.5
-2.5 -2.5 -2.5 -2.5 -2.5 -2.5 -2.5 -2.5 -2.5 -2.5 -2.5 -2.5 -2.5 -2.5 -2.5 -2.5 -2.5 -2.5 -2.5 -2.5 -2.5 -2.5 -2.5 -2.5 -2.5 -2.5 -2.5 -2.5 -2.5 -2.2 -1.9 -1.6 -1.3 -1.0 4.2 4.2 4.2 4.2 4.2 4.3 4.3 4.4 4.4 4.4 4.5 4.5 4.5 4.5 4.5 4.5 4.4 4.4 4.3 4.3 4.2 4.1 4.0 4.0 3.9 3.8 3.8 3.8 3.8 3.8 3.8 3.9 3.9 4.0 4.1 4.2 4.3 4.4 4.5 4.6 4.7 4.8 4.8 4.8 4.9 4.9 4.8 4.8 4.7 4.6 4.6 4.5 4.4 4.3 4.2 4.1 4.1 4.0 4.0 4.0 4.0 4.0 4.0 4.0 4.1 4.1 4.2 4.2 -2.5 -2.5 -2.5 -2.5 -2.5 -2.5 -2.5 -2.5
-2.5 -2.5 -2.5 -2.5 -2.5 -2.5 -2.5 -2.5 -2.5 -2.5 -2.5 -2.5 -2.5 -2.5 -2.5 -2.5 -2.5 -2.5 -2.5 -2.5 -2.5 -2.5 -2.5 -2.5 -2.5 -2.5 -2.4 -2.1 -1.8 -1.5 -1.2 -0.9 -0.6 -0.3 4.2 4.2 4.2 4.2 4.2 4.2 4.2 4.3 4.3 4.4 4.4 4.4 4.5 4.5 4.5 4.5 4.5 4.4 4.4 4.3 4.3 4.2 4.2 4.1 4.0 4.0 3.9 3.9 3.9 3.9 3.9 4.0 4.0 4.1 4.2 4.3 4.4 4.5 4.6 4.7 4.8 4.8 4.9 4.9 4.9 4.9 4.9 4.9 4.8 4.7 4.6 4.5 4.4 4.3 4.2 4.2 4.1 4.0 4.0 3.9 3.9 3.9 3.9 4.0 4.0 4.1 4.1 4.2 -2.5 -2.5 -2.5 -2.5 -2.5 -2.5 -2.5 -2.5
-2.5 -2.5 -2.5 -2.5 -2.5 -2.5 -2.5 -2.5 -2.5 -2.5 -2.5 -2.5 -2.5 -2.5 -2.5 -2.5 -2.5 -2.5 -2.5 -2.5 -2.5 -2.5 -2.5 -2.5 -2.3 -2.0 -1.7 -1.3 -1.0 -0.7 -0.4 -0.1 0.1 0.4 4.3 4.2 4.2 4.2 4.1 4.2 4.2 4.2 4.3 4.3 4.3 4.4 4.4 4.5 4.5 4.5 4.5 4.5 4.5 4.5 4.4 4.4 4.3 4.2 4.2 4.1 4.1 4.1 4.1 4.1 4.1 4.1 4.1 4.2 4.3 4.4 4.4 4.5 4.6 4.7 4.8 4.9 4.9 5.0 5.0 5.0 4.9 4.9 4.8 4.8 4.7 4.6 4.5 4.4 4.3 4.2 4.1 4.0 4.0 3.9 3.9 3.9 3.9 3.9 4.0 4.0 4.1 4.2 -2.5 -2.5 -2.5 -2.5 -2.5 -2.5 -2.5 -2.5
-2.5 -2.5 -2.5 -2.5 -2.5 -2.5 -2.5 -2.5 -2.5 -2.5 -2.5 -2.5 -2.5 -2.5 -2.5 -2.5 -2.5 -2.5 -2.5 -2.5 -2.5 -2.5 -2.2 -1.9 -1.6 -1.2 -0.9 -0.6 -0.3 0.0 0.3 0.6 0.9 1.1 4.3 4.2 4.2 4.1 4.1 4.1 4.1 4.2 4.2 4.2 4.3 4.4 4.4 4.5 4.5 4.5 4.6 4.6 4.6 4.6 4.5 4.5 4.5 4.4 4.4 4.3 4.3 4.2 4.2 4.2 4.2 4.2 4.2 4.3 4.3 4.4 4.5 4.6 4.6 4.7 4.8 4.9 4.9 5.0 5.0 5.0 5.0 4.9 4.9 4.8 4.7 4.6 4.5 4.4 4.3 4.2 4.1 4.0 4.0 3.9 3.9 3.9 3.9 3.9 4.0 4.0 4.1 4.2 -2.5 -2.5 -2.5 -2.5 -2.5 -2.5 -2.5 -2.5
-2.5 -2.5 -2.5 -2.5 -2.5 -2.5 -2.5 -2.5 -2.5 -2.5 -2.5 -2.5 -2.5 -2.5 -2.5 -2.5 -2.5 -2.5 -2.5 -2.5 -2.2 -1.8 -1.5 -1.1 -0.8 -0.4 -0.1 0.2 0.5 0.8 1.1 1.3 1.6 1.8 4.3 4.2 4.2 4.1 4.1 4.1 4.1 4.1 4.2 4.2 4.3 4.3 4.4 4.5 4.5 4.6 4.6 4.7 4.7 4.7 4.7 4.7 4.6 4.6 4.5 4.5 4.5 4.4 4.4 4.4 4.3 4.3 4.3 4.4 4.4 4.5 4.5 4.6 4.7 4.7 4.8 4.8 4.9 4.9 5.0 5.0 5.0 4.9 4.9 4.8 4.7 4.7 4.6 4.5 4.3 4.2 4.2 4.1 4.0 3.9 3.9 3.9 3.9 3.9 4.0 4.0 4.1 4.2 -2.5 -2.5 -2.5 -2.5 -2.5 -2.5 -2.5 -2.5
-2.5 -2.5 -2.5 -2.5 -2.5 -2.5 -2.5 -2.5 -2.5 -2.5 -2.5 -2.5 -2.5 -2.5 -2.5 -2.5 -2.5 -2.4 -2.1 -1.7 -1.4 -1.0 -0.7 -0.3 0.0 0.3 0.7 1.0 1.3 1.5 1.8 2.1 2.3 2.5 4.3 4.2 4.2 4.1 4.1 4.1 4.1 4.1 4.1 4.2 4.3 4.3 4.4 4.5 4.6 4.6 4.7 4.8 4.8 4.8 4.8 4.8 4.8 4.8 4.7 4.7 4.6 4.6 4.5 4.5 4.5 4.4 4.4 4.4 4.5 4.5 4.5 4.6 4.6 4.7 4.8 4.8 4.9 4.9 4.9 4.9 4.9 4.9 4.9 4.8 4.8 4.7 4.6 4.5 4.4 4.3 4.2 4.1 4.1 4.0 4.0 3.9 3.9 4.0 4.0 4.1 4.1 4.2 -2.5 -2.5 -2.5 -2.5 -2.5 -2.5 -2.5 -2.5
-2.5 -2.5 -2.5 -2.5 -2.5 -2.5 -2.5 -2.5 -2.5 -2.5 -2.5 -2.5 -2.5 -2.5 -2.5 -2.4 -2.0 -1.7 -1.3 -1.0 -0.6 -0.2 0.1 0.5 0.8 1.1 1.5 1.8 2.0 2.3 2.6 2.8 3.0 3.3 4.4 4.3 4.2 4.1 4.1 4.1 4.1 4.1 4.1 4.2 4.3 4.3 4.4 4.5 4.6 4.7 4.8 4.8 4.9 4.9 5.0 5.0 5.0 4.9 4.9 4.9 4.8 4.7 4.7 4.6 4.6 4.5 4.5 4.5 4.5 4.5 4.5 4.6 4.6 4.6 4.7 4.7 4.8 4.8 4.9 4.9 4.9 4.9 4.9 4.8 4.8 4.7 4.6 4.5 4.5 4.4 4.3 4.2 4.1 4.1 4.0 4.0 4.0 4.0 4.1 4.1 4.2 4.3 -2.5 -2.5 -2.5 -2.5 -2.5 -2.5 -2.5 -2.5
-2.5 -2.5 -2.5 -2.5 -2.5 -2.5 -2.5 -2.5 -2.5 -2.5 -2.5 -2.5 -2.5 -2.3 -2.0 -1.6 -1.3 -0.9 -0.5 -0.2 0.2 0.5 0.9 1.3 1.6 1.9 2.2 2.5 2.8 3.1 3.3 3.6 3.8 4.0 4.4 4.3 4.2 4.2 4.1 4.1 4.1 4.1 4.1 4.2 4.3 4.4 4.5 4.6 4.7 4.8 4.8 4.9 5.0 5.0 5.1 5.1 5.1 5.1 5.1 5.0 5.0 4.9 4.8 4.8 4.7 4.6 4.6 4.5 4.5 4.5 4.5 4.5 4.6 4.6 4.6 4.7 4.7 4.8 4.8 4.8 4.8 4.9 4.8 4.8 4.8 4.7 4.7 4.6 4.5 4.5 4.4 4.3 4.2 4.2 4.1 4.1 4.1 4.1 4.2 4.2 4.3 4.4 -2.5 -2.5 -2.5 -2.5 -2.5 -2.5 -2.5 -2.5
-2.5 -2.5 -2.5 -2.5 -2.5 -2.5 -2.5 -2.5 -2.5 -2.5 -2.5 -2.2 -1.9 -1.5 -1.2 -0.8 -0.5 -0.1 0.2 0.6 1.0 1.3 1.7 2.0 2.4 2.7 3.0 3.3 3.6 3.9 4.1 4.4 4.6 4.6 4.5 4.4 4.3 4.2 4.2 4.1 4.1 4.1 4.2 4.2 4.3 4.4 4.5 4.6 4.7 4.8 4.9 5.0 5.1 5.1 5.2 5.2 5.2 5.2 5.2 5.1 5.1 5.0 4.9 4.9 4.8 4.7 4.6 4.6 4.5 4.5 4.5 4.5 4.5 4.5 4.6 4.6 4.6 4.7 4.7 4.8 4.8 4.8 4.8 4.8 4.8 4.8 4.7 4.7 4.6 4.6 4.5 4.4 4.4 4.3 4.3 4.3 4.2 4.2 4.3 4.3 4.4 4.4 -2.5 -2.5 -2.5 -2.5 -2.5 -2.5 -2.5 -2.5
-2.5 -2.5 -2.5 -2.5 -2.5 -2.5 -2.5 -2.5 -2.5 -2.1 -1.8 -1.4 -1.1 -0.8 -0.4 -0.1 0.3 0.6 1.0 1.4 1.7 2.1 2.4 2.8 3.2 3.5 3.8 4.1 4.4 4.7 4.9 4.9 4.8 4.7 4.6 4.5 4.4 4.3 4.2 4.2 4.2 4.2 4.2 4.2 4.3 4.4 4.5 4.6 4.7 4.8 4.9 5.0 5.1 5.2 5.3 5.3 5.3 5.3 5.3 5.2 5.2 5.1 5.0 4.9 4.9 4.8 4.7 4.6 4.6 4.5 4.5 4.5 4.5 4.5 4.5 4.5 4.6 4.6 4.7 4.7 4.8 4.8 4.8 4.8 4.8 4.8 4.8 4.8 4.7 4.7 4.6 4.6 4.5 4.5 4.4 4.4 4.4 4.4 4.4 4.4 4.5 4.5 -2.5 -2.5 -2.5 -2.5 -2.5 -2.5 -2.5 -2.5
-2.5 -2.5 -2.5 -2.5 -2.5 -2.5 -2.4 -2.0 -1.7 -1.3 -1.0 -0.6 -0.3 0.0 0.4 0.7 1.0 1.4 1.8 2.1 2.5 2.8 3.2 3.6 3.9 4.3 4.6 4.9 5.2 5.1 5.0 5.0 4.9 4.8 4.6 4.5 4.4 4.4 4.3 4.2 4.2 4.2 4.2 4.2 4.3 4.4 4.5 4.6 4.7 4.8 4.9 5.0 5.1 5.2 5.3 5.3 5.4 5.4 5.3 5.3 5.3 5.2 5.1 5.0 4.9 4.8 4.7 4.6 4.6 4.5 4.5 4.4 4.4 4.4 4.4 4.5 4.5 4.6 4.6 4.7 4.7 4.8 4.8 4.9 4.9 4.9 4.9 4.9 4.9 4.8 4.8 4.7 4.7 4.6 4.6 4.6 4.5 4.5 4.5 4.5 4.6 4.6 -2.5 -2.5 -2.5 -2.5 -2.5 -2.5 -2.5 -2.5
-2.5 -2.5 -2.5 -2.5 -2.3 -1.9 -1.6 -1.2 -0.8 -0.5 -0.2 0.2 0.5 0.8 1.1 1.5 1.8 2.2 2.5 2.9 3.2 3.6 4.0 4.3 4.7 5.1 5.3 5.3 5.2 5.2 5.1 5.0 4.9 4.8 4.7 4.6 4.5 4.4 4.3 4.3 4.2 4.2 4.2 4.2 4.3 4.3 4.4 4.5 4.6 4.7 4.9 5.0 5.1 5.2 5.3 5.3 5.4 5.4 5.4 5.3 5.3 5.2 5.1 5.1 5.0 4.9 4.8 4.7 4.6 4.5 4.4 4.4 4.4 4.4 4.4 4.4 4.5 4.5 4.6 4.7 4.7 4.8 4.9 4.9 5.0 5.0 5.0 5.0 5.0 5.0 5.0 4.9 4.9 4.8 4.8 4.7 4.7 4.7 4.7 4.7 4.7 4.7 -2.5 -2.5 -2.5 -2.5 -2.5 -2.5 -2.5 -2.5
-2.5 -2.5 -2.2 -1.8 -1.4 -1.1 -0.7 -0.3 0.0 0.3 0.7 1.0 1.3 1.6 1.9 2.3 2.6 2.9 3.3 3.6 4.0 4.4 4.7 5.1 5.3 5.3 5.3 5.3 5.3 5.2 5.2 5.1 5.0 4.9 4.8 4.7 4.6 4.5 4.4 4.3 4.2 4.2 4.1 4.2 4.2 4.2 4.3 4.4 4.5 4.6 4.8 4.9 5.0 5.1 5.2 5.3 5.3 5.4 5.4 5.3 5.3 5.2 5.2 5.1 5.0 4.9 4.8 4.7 4.6 4.5 4.4 4.4 4.4 4.4 4.4 4.4 4.4 4.5 4.6 4.6 4.7 4.8 4.9 5.0 5.0 5.1 5.1 5.1 5.1 5.1 5.1 5.1 5.1 5.0 5.0 4.9 4.9 4.8 4.8 4.8 4.8 4.8 -2.5 -2.5 -2.5 -2.5 -2.5 -2.5 -2.5 -2.5
-2.1 -1.7 -1.3 -0.9 -0.5 -0.2 0.2 0.6 0.9 1.2 1.5 1.8 2.2 2.5 2.8 3.1 3.4 3.7 4.1 4.4 4.8 5.2 5.3 5.3 5.3 5.4 5.4 5.4 5.3 5.3 5.2 5.2 5.1 5.0 4.8 4.7 4.6 4.5 4.3 4.2 4.1 4.1 4.0 4.0 4.0 4.1 4.2 4.2 4.4 4.5 4.6 4.7 4.9 5.0 5.1 5.2 5.2 5.3 5.3 5.3 5.3 5.2 5.2 5.1 5.0 4.9 4.8 4.7 4.6 4.5 4.5 4.4 4.4 4.4 4.4 4.4 4.4 4.5 4.6 4.7 4.8 4.8 4.9 5.0 5.1 5.2 5.2 5.3 5.3 5.3 5.3 5.3 5.2 5.2 5.1 5.1 5.0 5.0 4.9 4.9 4.9 4.8 -2.5 -2.5 -2.5 -2.5 -2.5 -2.5 -2.5 -2.5
-1.2 -0.8 -0.4 0.0 0.4 0.8 1.1 1.5 1.8 2.1 2.4 2.7 3.0 3.3 3.6 3.9 4.2 4.5 4.9 5.2 5.3 5.3 5.3 5.4 5.4 5.4 5.4 5.4 5.4 5.4 5.3 5.2 5.1 5.0 4.9 4.7 4.6 4.4 4.3 4.1 4.0 3.9 3.9 3.8 3.8 3.9 3.9 4.0 4.1 4.3 4.4 4.5 4.7 4.8 4.9 5.0 5.1 5.2 5.2 5.3 5.3 5.2 5.2 5.1 5.0 4.9 4.9 4.8 4.7 4.6 4.5 4.5 4.4 4.4 4.4 4.4 4.5 4.5 4.6 4.7 4.8 4.9 5.0 5.1 5.2 5.3 5.3 5.4 5.4 5.4 5.4 5.4 5.4 5.3 5.3 5.2 5.2 5.1 5.0 5.0 4.9 4.9 -2.5 -2.5 -2.5 -2.5 -2.5 -2.5 -2.5 -2.5
-0.2 0.2 0.6 1.0 1.4 1.7 2.1 2.4 2.7 3.1 3.4 3.6 3.9 4.2 4.5 4.8 5.1 5.4 5.3 5.3 5.3 5.4 5.4 5.4 5.4 5.5 5.5 5.5 5.4 5.4 5.3 5.2 5.1 5.0 4.8 4.7 4.5 4.3 4.1 4.0 3.8 3.7 3.7 3.6 3.6 3.6 3.7 3.7 3.8 4.0 4.1 4.3 4.4 4.6 4.7 4.9 5.0 5.1 5.1 5.2 5.2 5.2 5.2 5.1 5.1 5.0 4.9 4.8 4.7 4.7 4.6 4.5 4.5 4.5 4.5 4.5 4.5 4.6 4.7 4.8 4.9 5.0 5.1 5.2 5.3 5.3 5.4 5.5 5.5 5.6 5.6 5.5 5.5 5.5 5.4 5.3 5.3 5.2 5.1 5.1 5.0 4.9 -2.5 -2.5 -2.5 -2.5 -2.5 -2.5 -2.5 -2.5
0.7 1.1 1.5 1.9 2.3 2.7 3.1 3.4 3.7 4.0 4.3 4.6 4.9 5.2 5.4 5.6 5.5 5.5 5.4 5.4 5.4 5.5 5.5 5.5 5.5 5.5 5.5 5.5 5.5 5.4 5.4 5.2 5.1 4.9 4.8 4.6 4.4 4.2 4.0 3.8 3.6 3.5 3.4 3.3 3.3 3.3 3.3 3.4 3.5 3.6 3.8 4.0 4.2 4.3 4.5 4.7 4.8 4.9 5.0 5.1 5.1 5.2 5.2 5.1 5.1 5.0 5.0 4.9 4.8 4.8 4.7 4.7 4.6 4.6 4.6 4.6 4.6 4.7 4.7 4.8 4.9 5.0 5.1 5.2 5.3 5.4 5.5 5.6 5.6 5.7 5.7 5.7 5.6 5.6 5.5 5.5 5.4 5.3 5.2 5.1 5.0 5.0 -2.5 -2.5 -2.5 -2.5 -2.5 -2.5 -2.5 -2.5
1.7 2.1 2.5 2.9 3.3 3.7 4.1 4.4 4.7 5.0 5.3 5.6 5.9 5.9 5.8 5.8 5.7 5.6 5.6 5.6 5.6 5.6 5.6 5.6 5.6 5.6 5.6 5.6 5.5 5.5 5.4 5.2 5.1 4.9 4.7 4.4 4.2 4.0 3.7 3.5 3.3 3.2 3.0 2.9 2.9 2.9 2.9 3.0 3.1 3.3 3.5 3.7 3.9 4.1 4.3 4.4 4.6 4.8 4.9 5.0 5.1 5.1 5.2 5.2 5.2 5.1 5.1 5.0 5.0 4.9 4.8 4.8 4.7 4.7 4.7 4.7 4.7 4.8 4.8 4.9 5.0 5.1 5.2 5.3 5.4 5.5 5.6 5.6 5.7 5.7 5.7 5.7 5.7 5.7 5.6 5.5 5.4 5.4 5.3 5.2 5.1 5.0 -2.5 -2.5 -2.5 -2.5 -2.5 -2.5 -2.5 -2.5
2.7 3.1 3.5 3.9 4.3 4.7 5.1 5.5 5.8 6.1 6.4 6.4 6.3 6.2 6.1 6.0 5.9 5.8 5.8 5.7 5.7 5.7 5.7 5.7 5.7 5.7 5.7 5.6 5.6 5.5 5.3 5.2 5.0 4.8 4.5 4.3 4.0 3.7 3.5 3.2 3.0 2.8 2.7 2.6 2.5 2.5 2.5 2.6 2.7 2.9 3.1 3.3 3.5 3.8 4.0 4.2 4.4 4.6 4.8 4.9 5.0 5.1 5.2 5.2 5.2 5.2 5.2 5.1 5.1 5.0 5.0 4.9 4.9 4.9 4.9 4.8 4.9 4.9 4.9 5.0 5.1 5.2 5.3 5.3 5.4 5.5 5.6 5.7 5.7 5.8 5.8 5.8 5.8 5.7 5.7 5.6 5.5 5.4 5.3 5.2 5.1 5.0 -2.5 -2.5 -2.5 -2.5 -2.5 -2.5 -2.5 -2.5
3.7 4.1 4.5 5.0 5.4 5.8 6.2 6.6 6.9 6.8 6.7 6.6 6.5 6.4 6.3 6.2 6.1 6.1 6.0 6.0 5.9 5.9 5.9 5.8 5.8 5.8 5.7 5.7 5.6 5.5 5.3 5.1 4.9 4.7 4.4 4.1 3.8 3.5 3.2 2.9 2.7 2.5 2.3 2.2 2.1 2.1 2.1 2.2 2.4 2.6 2.8 3.0 3.3 3.5 3.8 4.0 4.3 4.5 4.7 4.8 5.0 5.1 5.2 5.3 5.3 5.3 5.3 5.3 5.2 5.2 5.2 5.1 5.1 5.0 5.0 5.0 5.0 5.0 5.0 5.1 5.2 5.2 5.3 5.4 5.5 5.5 5.6 5.7 5.7 5.8 5.8 5.8 5.8 5.7 5.7 5.6 5.5 5.4 5.3 5.2 5.1 5.0 -2.5 -2.5 -2.5 -2.5 -2.5 -2.5 -2.5 -2.5
4.7 5.1 5.6 6.1 6.5 6.9 7.2 7.2 7.1 7.0 6.9 6.9 6.8 6.7 6.6 6.5 6.4 6.3 6.2 6.2 6.1 6.1 6.0 6.0 5.9 5.9 5.8 5.7 5.6 5.5 5.3 5.1 4.8 4.6 4.3 3.9 3.6 3.3 3.0 2.7 2.4 2.2 2.0 1.8 1.8 1.8 1.8 1.9 2.0 2.2 2.5 2.7 3.0 3.3 3.6 3.9 4.1 4.4 4.6 4.8 5.0 5.1 5.2 5.3 5.4 5.4 5.4 5.4 5.4 5.4 5.3 5.3 5.2 5.2 5.2 5.1 5.1 -9999 -9999 -9999 -9999 -9999 -9999 5.4 5.5 5.5 5.6 5.7 5.7 5.8 5.8 5.8 5.8 5.7 5.7 5.6 5.5 5.5 5.3 5.2 5.1 5.0 -2.5 -2.5 -2.5 -2.5 -2.5 -2.5 -2.5 -2.5
5.7 6.2 6.7 7.2 7.4 7.4 7.4 7.4 7.3 7.3 7.2 7.1 7.1 7.0 6.9 6.8 6.7 6.6 6.5 6.4 6.3 6.3 6.2 6.1 6.1 6.0 5.9 5.8 5.6 5.5 5.3 5.0 4.7 4.5 4.1 3.8 3.4 3.1 2.7 2.4 2.1 1.9 1.7 1.6 1.5 1.5 1.5 1.6 1.8 2.0 2.2 2.5 2.8 3.1 3.4 3.7 4.0 4.3 4.5 4.8 5.0 5.1 5.3 5.4 5.5 5.5 5.6 5.6 5.6 5.6 5.5 5.5 5.4 5.4 5.3 5.3 -9999 -9999 -9999 -9999 -9999 -9999 -9999 -9999 5.5 5.5 5.6 5.6 5.7 5.7 5.7 5.8 5.7 5.7 5.7 5.6 5.5 5.5 5.4 5.3 5.2 5.1 -2.5 -2.5 -2.5 -2.5 -2.5 -2.5 -2.5 -2.5
6.8 7.3 7.5 7.6 7.6 7.6 7.6 7.6 7.6 7.6 7.5 7.4 7.4 7.3 7.2 7.1 7.0 6.9 6.8 6.7 6.6 6.5 6.4 6.3 6.2 6.1 6.0 5.8 5.7 5.5 5.2 5.0 4.7 4.4 4.0 3.7 3.3 2.9 2.6 2.3 2.0 1.7 1.5 1.4 1.3 1.3 1.4 1.5 1.6 1.9 2.1 2.4 2.7 3.0 3.3 3.7 4.0 4.3 4.5 4.8 5.0 5.2 5.4 5.5 5.6 5.7 5.7 5.7 5.7 5.7 5.7 5.7 5.6 5.5 5.5 5.4 -9999 -9999 -9999 -9999 -9999 -9999 -9999 -9999 5.4 5.5 5.5 5.6 5.6 5.7 5.7 5.7 5.7 5.7 5.7 5.6 5.5 5.5 5.4 5.3 5.2 5.1 -2.5 -2.5 -2.5 -2.5 -2.5 -2.5 -2.5 -2.5
7.6 7.6 7.7 7.8 7.8 7.8 7.9 7.9 7.9 7.8 7.8 7.7 7.7 7.6 7.5 7.4 7.3 7.2 7.1 6.9 6.8 6.7 6.6 6.5 6.4 6.2 6.1 5.9 5.7 5.5 5.2 5.0 4.7 4.3 4.0 3.6 3.2 2.9 2.5 2.2 1.9 1.7 1.5 1.3 1.3 1.3 1.3 1.4 1.6 1.8 2.1 2.4 2.7 3.0 3.3 3.7 4.0 4.3 4.6 4.8 5.1 5.3 5.4 5.6 5.7 5.8 5.9 5.9 5.9 5.9 5.9 5.8 5.8 5.7 5.6 5.6 5.5 -9999 -9999 -9999 -9999 -9999 -9999 5.4 5.4 5.4 5.5 5.5 5.5 5.6 5.6 5.6 5.6 5.6 5.6 5.6 5.5 5.5 5.4 5.3 5.3 5.2 -2.5 -2.5 -2.5 -2.5 -2.5 -2.5 -2.5 -2.5
7.8 7.8 7.9 8.0 8.0 8.1 8.1 8.1 8.2 8.1 8.1 8.1 8.0 7.9 7.8 7.7 7.6 7.5 7.3 7.2 7.1 6.9 6.8 6.6 6.5 6.3 6.2 6.0 5.8 5.5 5.3 5.0 4.7 4.3 4.0 3.6 3.3 2.9 2.6 2.3 2.0 1.7 1.6 1.4 1.4 1.4 1.4 1.5 1.7 1.9 2.2 2.5 2.8 3.1 3.4 3.7 4.1 4.4 4.6 4.9 5.1 5.4 5.5 5.7 5.8 5.9 6.0 6.0 6.1 6.1 6.0 6.0 5.9 5.8 5.8 5.7 5.6 5.5 5.5 5.4 5.4 5.3 5.3 5.3 5.3 5.3 5.4 5.4 5.4 5.5 5.5 5.6 5.6 5.6 5.6 5.6 5.5 5.5 5.4 5.4 5.3 5.2 -2.5 -2.5 -2.5 -2.5 -2.5 -2.5 -2.5 -2.5
8.0 8.1 8.1 8.2 8.3 8.3 8.4 8.4 8.4 8.4 8.4 8.4 8.3 8.2 8.1 8.0 7.9 7.8 7.6 7.5 7.3 7.1 7.0 6.8 6.6 6.5 6.3 6.1 5.8 5.6 5.3 5.0 4.7 4.4 4.1 3.7 3.4 3.1 2.7 2.4 2.2 1.9 1.8 1.7 1.6 1.6 1.7 1.8 1.9 2.2 2.4 2.7 3.0 3.3 3.6 3.9 4.2 4.5 4.8 5.0 5.3 5.5 5.7 5.8 6.0 6.1 6.1 6.2 6.2 6.2 6.2 6.1 6.1 6.0 5.9 5.8 5.7 5.6 5.5 5.4 5.4 5.3 5.3 5.3 5.3 5.3 5.3 5.3 5.4 5.4 5.4 5.5 5.5 5.5 5.6 5.6 5.5 5.5 5.5 5.4 5.4 5.3 -2.5 -2.5 -2.5 -2.5 -2.5 -2.5 -2.5 -2.5
8.2 8.3 8.4 8.5 8.5 8.6 8.7 8.7 8.7 8.7 8.7 8.7 8.6 8.5 8.4 8.3 8.2 8.0 7.9 7.7 7.5 7.4 7.2 7.0 6.8 6.6 6.4 6.2 5.9 5.7 5.4 5.2 4.9 4.6 4.2 3.9 3.6 3.3 3.0 2.7 2.5 2.3 2.1 2.0 2.0 2.0 2.0 2.1 2.3 2.5 2.7 3.0 3.2 3.5 3.8 4.1 4.4 4.7 4.9 5.2 5.4 5.6 5.8 6.0 6.1 6.2 6.3 6.3 6.3 6.3 6.3 6.2 6.2 6.1 6.0 5.9 5.8 5.7 5.6 5.5 5.4 5.3 5.3 5.2 5.2 5.2 5.2 5.2 5.3 5.3 5.4 5.4 5.5 5.5 5.5 5.5 5.6 5.6 5.5 5.5 5.5 5.4 -2.5 -2.5 -2.5 -2.5 -2.5 -2.5 -2.5 -2.5
8.5 8.6 8.7 8.7 8.8 8.9 8.9 9.0 9.0 9.0 9.0 9.0 8.9 8.8 8.7 8.6 8.5 8.3 8.1 7.9 7.8 7.6 7.4 7.2 7.0 6.7 6.5 6.3 6.1 5.8 5.6 5.3 5.0 4.7 4.5 4.2 3.9 3.6 3.3 3.1 2.9 2.7 2.6 2.5 2.5 2.5 2.5 2.6 2.8 2.9 3.1 3.4 3.6 3.8 4.1 4.4 4.6 4.9 5.1 5.4 5.6 5.8 6.0 6.1 6.2 6.4 6.4 6.5 6.5 6.5 6.4 6.4 6.3 6.2 6.1 6.0 5.8 5.7 5.6 5.5 5.4 5.3 5.2 5.2 5.2 5.2 5.2 5.2 5.2 5.3 5.3 5.4 5.4 5.5 5.5 5.5 5.6 5.6 5.6 5.6 5.6 5.5 5.5 5.4 5.4 5.3 5.3 5.2 5.2 5.2
8.8 8.9 8.9 9.0 9.1 9.1 9.2 9.2 9.3 9.3 9.3 9.2 9.2 9.1 9.0 8.9 8.7 8.5 8.4 8.2 8.0 7.8 7.6 7.3 7.1 6.9 6.7 6.4 6.2 6.0 5.7 5.5 5.2 5.0 4.7 4.5 4.2 4.0 3.8 3.6 3.4 3.2 3.1 3.1 3.0 3.0 3.1 3.2 3.3 3.4 3.6 3.8 4.0 4.2 4.4 4.7 4.9 5.1 5.4 5.6 5.8 6.0 6.2 6.3 6.4 6.5 6.6 6.6 6.7 6.6 6.6 6.5 6.4 6.3 6.2 6.1 5.9 5.8 5.7 5.5 5.4 5.3 5.2 5.2 5.1 5.1 5.1 5.1 5.2 5.2 5.3 5.3 5.4 5.4 5.5 5.6 5.6 5.6 5.6 5.6 5.6 5.6 5.6 5.5 5.5 5.4 5.4 5.3 5.3 5.2
9.1 9.2 9.2 9.3 9.3 9.4 9.4 9.5 9.5 9.5 9.5 9.5 9.4 9.3 9.2 9.1 8.9 8.8 8.6 8.4 8.2 8.0 7.7 7.5 7.3 7.1 6.8 6.6 6.4 6.2 5.9 5.7 5.5 5.3 5.0 4.8 4.6 4.4 4.2 4.1 3.9 3.8 3.7 3.7 3.7 3.7 3.7 3.8 3.9 4.0 4.1 4.3 4.5 4.6 4.8 5.0 5.2 5.4 5.6 5.8 6.0 6.2 6.4 6.5 6.7 6.8 6.8 6.9 6.9 6.8 6.8 6.7 6.6 6.4 6.3 6.2 6.0 5.9 5.7 5.6 5.5 5.3 5.3 5.2 5.1 5.1 5.1 5.1 5.1 5.2 5.2 5.3 5.4 5.4 5.5 5.6 5.6 5.7 5.7 5.7 5.7 5.7 5.7 5.6 5.6 5.5 5.5 5.4 5.4 5.3
9.5 9.5 9.5 9.6 9.6 9.7 9.7 9.7 9.7 9.7 9.7 9.7 9.6 9.5 9.4 9.3 9.2 9.0 8.8 8.6 8.4 8.2 7.9 7.7 7.5 7.3 7.0 6.8 6.6 6.4 6.2 6.0 5.8 5.6 5.4 5.2 5.0 4.9 4.7 4.6 4.5 4.4 4.4 4.3 4.3 4.3 4.4 4.4 4.5 4.6 4.7 4.8 4.9 5.1 5.2 5.4 5.6 5.8 5.9 6.1 6.3 6.5 6.7 6.8 7.0 7.1 7.1 7.1 7.1 7.1 7.0 6.9 6.7 6.6 6.4 6.3 6.1 5.9 5.8 5.6 5.5 5.4 5.3 5.2 5.2 5.1 5.1 5.1 5.1 5.2 5.2 5.3 5.4 5.4 5.5 5.6 5.6 5.7 5.7 5.8 5.8 5.8 5.8 5.7 5.7 5.6 5.6 5.5 5.4 5.3
9.8 9.8 9.8 9.8 9.9 9.9 9.9 9.9 9.9 9.9 9.9 9.9 9.8 9.7 9.6 9.5 9.3 9.2 9.0 8.8 8.6 8.4 8.1 7.9 7.7 7.5 7.2 7.0 6.8 6.6 6.4 6.2 6.1 5.9 5.8 5.6 5.5 5.4 5.3 5.2 5.1 5.0 5.0 5.0 5.0 5.0 5.0 5.0 5.1 5.1 5.2 5.3 5.4 5.5 5.6 5.8 5.9 6.1 6.3 6.5 6.7 6.9 7.1 7.2 7.3 7.4 7.5 7.5 7.5 7.4 7.3 7.1 7.0 6.8 6.6 6.4 6.2 6.1 5.9 5.7 5.6 5.5 5.4 5.3 5.2 5.2 5.1 5.1 5.1 5.2 5.2 5.3 5.4 5.4 5.5 5.6 5.7 5.7 5.8 5.8 5.8 5.8 5.8 5.8 5.7 5.7 5.6 5.5 5.4 5.4
10.1 10.1 10.1 10.1 10.1 10.1 10.1 10.1 10.1 10.1 10.1 10.0 10.0 9.9 9.8 9.7 9.5 9.4 9.2 9.0 8.8 8.6 8.4 8.1 7.9 7.7 7.5 7.3 7.1 6.9 6.7 6.5 6.4 6.2 6.1 6.0 5.9 5.8 5.7 5.7 5.6 5.6 5.6 5.6 5.6 5.6 5.6 5.6 5.6 5.7 5.7 5.8 5.8 5.9 6.0 6.2 6.3 6.5 6.7 6.9 7.1 7.3 7.5 7.7 7.8 7.9 7.9 7.9 7.9 7.8 7.6 7.5 7.3 7.1 6.8 6.6 6.4 6.2 6.0 5.9 5.7 5.6 5.5 5.4 5.3 5.2 5.2 5.2 5.2 5.2 5.2 5.3 5.4 5.4 5.5 5.6 5.7 5.7 5.8 5.8 5.8 5.8 5.8 5.8 5.7 5.7 5.6 5.5 5.4 5.3
10.4 10.4 10.4 10.3 10.3 10.3 10.3 10.3 10.3 10.3 10.2 10.2 10.1 10.0 10.0 9.8 9.7 9.6 9.4 9.2 9.0 8.8 8.6 8.4 8.1 7.9 7.7 7.5 7.3 7.1 7.0 6.8 6.7 6.6 6.5 6.4 6.3 6.3 6.2 6.2 6.1 6.1 6.1 6.1 6.1 6.1 6.1 6.1 6.1 6.1 6.2 6.2 6.3 6.3 6.4 6.5 6.7 6.9 7.1 7.3 7.6 7.8 8.0 8.2 8.3 8.4 8.5 8.5 8.4 8.2 8.1 7.8 7.6 7.4 7.1 6.9 6.6 6.4 6.2 6.0 5.8 5.7 5.6 5.5 5.4 5.3 5.3 5.2 5.2 5.3 5.3 5.3 5.4 5.4 5.5 5.6 5.6 5.7 5.7 5.8 5.8 5.8 5.8 5.8 5.7 5.6 5.6 5.5 5.4 5.3
10.7 10.7 10.6 10.6 10.5 10.5 10.5 10.5 10.4 10.4 10.4 10.3 10.3 10.2 10.1 10.0 9.9 9.7 9.6 9.4 9.2 9.0 8.8 8.6 8.4 8.2 8.0 7.8 7.6 7.4 7.3 7.1 7.0 6.9 6.8 6.8 6.7 6.7 6.6 6.6 6.6 6.6 6.6 6.6 6.6 6.6 6.6 6.6 6.5 6.5 6.6 6.6 6.6 6.7 6.8 6.9 7.1 7.3 7.5 7.8 8.0 8.3 8.6 8.8 8.9 9.0 9.1 9.0 8.9 8.8 8.5 8.3 8.0 7.7 7.4 7.1 6.8 6.6 6.4 6.2 6.0 5.8 5.7 5.6 5.5 5.4 5.4 5.3 5.3 5.3 5.3 5.3 5.4 5.4 5.5 5.5 5.6 5.6 5.7 5.7 5.7 5.7 5.7 5.7 5.6 5.6 5.5 5.4 5.3 5.2
11.0 10.9 10.9 10.8 10.8 10.7 10.7 10.6 10.6 10.5 10.5 10.5 10.4 10.3 10.3 10.2 10.0 9.9 9.8 9.6 9.4 9.3 9.1 8.9 8.7 8.5 8.3 8.1 7.9 7.7 7.6 7.5 7.3 7.2 7.2 7.1 7.0 7.0 7.0 7.0 7.0 7.0 7.0 7.0 6.9 6.9 6.9 6.9 6.9 6.9 6.9 6.9 6.9 7.0 7.1 7.2 7.4 7.6 7.9 8.2 8.5 8.8 9.1 9.3 9.5 9.6 9.7 9.6 9.5 9.3 9.0 8.7 8.4 8.0 7.7 7.4 7.1 6.8 6.6 6.4 6.2 6.0 5.9 5.8 5.6 5.6 5.5 5.4 5.4 5.4 5.4 5.4 5.4 5.4 5.4 5.5 5.5 5.6 5.6 5.6 5.6 5.6 5.6 5.6 5.5 5.4 5.4 5.3 5.2 5.1
11.3 11.2 11.1 11.0 11.0 10.9 10.8 10.8 10.7 10.7 10.6 10.6 10.5 10.5 10.4 10.3 10.2 10.1 10.0 9.8 9.7 9.5 9.3 9.1 9.0 8.8 8.6 8.4 8.2 8.0 7.9 7.8 7.6 7.5 7.5 7.4 7.3 7.3 7.3 7.3 7.3 7.3 7.3 7.3 7.2 7.2 7.2 7.2 7.2 7.2 7.2 7.2 7.2 7.3 7.4 7.5 7.7 8.0 8.3 8.6 8.9 9.3 9.6 9.9 10.1 10.2 10.2 10.1 10.0 9.7 9.4 9.1 8.7 8.4 8.0 7.6 7.3 7.0 6.8 6.6 6.4 6.2 6.0 5.9 5.8 5.7 5.6 5.5 5.5 5.4 5.4 5.4 5.4 5.4 5.4 5.4 5.4 5.4 5.5 5.5 5.5 5.5 5.4 5.4 5.4 5.3 5.2 5.1 5.0 4.9
11.6 11.5 11.4 11.2 11.2 11.1 11.0 10.9 10.9 10.8 10.8 10.7 10.7 10.6 10.6 10.5 10.4 10.3 10.2 10.1 9.9 9.8 9.6 9.4 9.3 9.1 8.9 8.7 8.5 8.4 8.2 8.1 7.9 7.8 7.7 7.7 7.6 7.6 7.5 7.5 7.5 7.5 7.5 7.5 7.5 7.5 7.4 7.4 7.4 7.4 7.4 7.4 7.4 7.5 7.6 7.7 8.0 8.2 8.5 8.9 9.3 9.6 10.0 10.3 10.5 10.6 10.6 10.5 10.4 10.1 9.8 9.4 9.0 8.6 8.2 7.9 7.5 7.2 7.0 6.7 6.5 6.4 6.2 6.1 5.9 5.8 5.7 5.6 5.5 5.5 5.4 5.4 5.3 5.3 5.3 5.3 5.3 5.3 5.3 5.3 5.3 5.3 5.2 5.2 5.1 5.1 5.0 4.9 4.8 4.7
11.8 11.7 11.6 11.5 11.4 11.3 11.2 11.1 11.0 11.0 10.9 10.9 10.8 10.8 10.7 10.7 10.6 10.5 10.4 10.3 10.2 10.1 9.9 9.7 9.6 9.4 9.2 9.0 8.8 8.7 8.5 8.4 8.2 8.1 8.0 7.9 7.8 7.8 7.7 7.7 7.7 7.7 7.7 7.6 7.6 7.6 7.6 7.6 7.5 7.5 7.5 7.5 7.5 7.6 7.7 7.9 8.1 8.4 8.7 9.1 9.5 9.8 10.2 10.5 10.7 10.8 10.9 10.8 10.6 10.3 10.0 9.6 9.2 8.8 8.4 8.0 7.7 7.4 7.1 6.9 6.7 6.5 6.3 6.2 6.1 5.9 5.8 5.7 5.6 5.5 5.4 5.3 5.3 5.2 5.2 5.2 5.1 5.1 5.1 5.1 5.1 5.0 5.0 5.0 4.9 4.8 4.8 4.7 4.6 4.5
12.1 12.0 11.8 11.7 11.6 11.5 11.4 11.3 11.2 11.2 11.1 11.1 11.0 11.0 10.9 10.9 10.8 10.8 10.7 10.6 10.5 10.3 10.2 10.0 9.9 9.7 9.5 9.3 9.2 9.0 8.8 8.6 8.5 8.3 8.2 8.1 8.0 8.0 7.9 7.9 7.8 7.8 7.8 7.8 7.7 7.7 7.7 7.6 7.6 7.6 7.6 7.6 7.6 7.7 7.8 8.0 8.2 8.5 8.8 9.2 9.5 9.9 10.2 10.5 10.7 10.9 10.9 10.8 10.6 10.3 10.0 9.6 9.2 8.8 8.5 8.1 7.8 7.5 7.2 7.0 6.8 6.6 6.5 6.3 6.2 6.0 5.9 5.8 5.6 5.5 5.4 5.3 5.2 5.1 5.1 5.0 4.9 4.9 4.9 4.8 4.8 4.8 4.7 4.7 4.6 4.6 4.5 4.4 4.4 4.3
12.4 12.2 12.1 11.9 11.8 11.7 11.6 11.5 11.4 11.4 11.3 11.3 11.2 11.2 11.1 11.1 11.0 11.0 10.9 10.8 10.7 10.6 10.5 10.3 10.2 10.0 9.8 9.6 9.5 9.3 9.1 8.9 8.7 8.6 8.4 8.3 8.2 8.1 8.0 8.0 7.9 7.9 7.8 7.8 7.8 7.7 7.7 7.7 7.7 7.6 7.6 7.6 7.7 7.7 7.9 8.0 8.2 8.5 8.8 9.1 9.4 9.8 10.1 10.4 10.6 10.7 10.7 10.6 10.4 10.2 9.9 9.5 9.2 8.8 8.4 8.1 7.8 7.5 7.3 7.1 6.9 6.7 6.6 6.4 6.3 6.1 6.0 5.8 5.7 5.5 5.4 5.2 5.1 5.0 4.9 4.8 4.7 4.7 4.6 4.6 4.5 4.5 4.4 4.4 4.3 4.3 4.2 4.2 4.1 4.0
12.6 12.5 12.3 12.2 12.1 11.9 11.8 11.7 11.6 11.6 11.5 11.5 11.4 11.4 11.3 11.3 11.3 11.2 11.2 11.1 11.0 10.9 10.8 10.6 10.5 10.3 10.1 9.9 9.7 9.5 9.3 9.1 9.0 8.8 8.6 8.5 8.3 8.2 8.1 8.0 8.0 7.9 7.9 7.8 7.8 7.8 7.7 7.7 7.7 7.7 7.7 7.7 7.7 7.7 7.8 8.0 8.2 8.4 8.7 8.9 9.3 9.6 9.8 10.1 10.2 10.3 10.3 10.3 10.1 9.9 9.6 9.3 9.0 8.6 8.3 8.0 7.8 7.5 7.3 7.1 7.0 6.8 6.6 6.5 6.3 6.2 6.0 5.8 5.7 5.5 5.3 5.2 5.0 4.9 4.7 4.6 4.5 4.4 4.3 4.3 4.2 4.2 4.1 4.1 4.0 4.0 4.0 3.9 3.9 3.8
12.9 12.8 12.6 12.5 12.3 12.2 12.1 12.0 11.9 11.8 11.8 11.7 11.7 11.6 11.6 11.5 11.5 11.5 11.4 11.3 11.3 11.2 11.0 10.9 10.7 10.6 10.4 10.2 10.0 9.8 9.6 9.4 9.1 9.0 8.8 8.6 8.4 8.3 8.2 8.1 8.0 7.9 7.9 7.8 7.8 7.7 7.7 7.7 7.7 7.7 7.7 7.7 7.7 7.7 7.8 7.9 8.1 8.3 8.5 8.7 9.0 9.2 9.5 9.6 9.8 9.9 9.9 9.8 9.6 9.5 9.2 8.9 8.7 8.4 8.1 7.9 7.7 7.5 7.3 7.1 7.0 6.8 6.7 6.5 6.4 6.2 6.0 5.8 5.6 5.4 5.2 5.1 4.9 4.7 4.5 4.4 4.3 4.2 4.1 4.0 3.9 3.9 3.8 3.8 3.7 3.7 3.7 3.6 3.6 3.6
13.2 13.1 12.9 12.8 12.6 12.5 12.4 12.3 12.2 12.1 12.0 11.9 11.9 11.8 11.8 11.8 11.7 11.7 11.6 11.6 11.5 11.4 11.3 11.1 11.0 10.8 10.6 10.4 10.2 10.0 9.8 9.5 9.3 9.1 8.9 8.7 8.5 8.4 8.2 8.1 8.0 7.9 7.9 7.8 7.8 7.7 7.7 7.7 7.7 7.6 7.6 7.7 7.7 7.7 7.8 7.9 8.0 8.1 8.3 8.5 8.7 8.9 9.0 9.2 9.3 9.3 9.3 9.3 9.1 9.0 8.8 8.6 8.3 8.1 7.9 7.7 7.5 7.4 7.2 7.1 6.9 6.8 6.7 6.5 6.3 6.2 6.0 5.8 5.6 5.4 5.2 4.9 4.7 4.5 4.4 4.2 4.1 3.9 3.8 3.7 3.6 3.6 3.5 3.5 3.4 3.4 3.4 3.4 3.3 3.3
13.5 13.3 13.2 13.1 12.9 12.8 12.7 12.6 12.5 12.4 12.3 12.2 12.1 12.1 12.0 12.0 12.0 11.9 11.8 11.8 11.7 11.6 11.5 11.4 11.2 11.0 10.8 10.6 10.4 10.2 10.0 9.7 9.5 9.2 9.0 8.8 8.6 8.4 8.3 8.1 8.0 7.9 7.8 7.8 7.7 7.7 7.7 7.7 7.6 7.6 7.6 7.7 7.7 7.7 7.8 7.8 7.9 8.0 8.1 8.3 8.4 8.5 8.6 8.7 8.8 8.8 8.8 8.7 8.6 8.5 8.3 8.2 8.0 7.8 7.7 7.5 7.4 7.2 7.1 7.0 6.9 6.8 6.6 6.5 6.3 6.1 5.9 5.7 5.5 5.3 5.1 4.8 4.6 4.4 4.2 4.0 3.8 3.7 3.5 3.4 3.3 3.3 3.2 3.2 3.1 3.1 3.1 3.1 3.1 3.1
13.8 13.7 13.5 13.4 13.3 13.1 13.0 12.9 12.8 12.7 12.6 12.5 12.4 12.3 12.3 12.2 12.2 12.1 12.0 12.0 11.9 11.8 11.7 11.5 11.4 11.2 11.0 10.8 10.6 10.3 10.1 9.9 9.6 9.4 9.1 8.9 8.7 8.5 8.3 8.2 8.0 7.9 7.8 7.8 7.7 7.7 7.7 7.6 7.6 7.6 7.7 7.7 7.7 7.7 7.8 7.8 7.9 7.9 8.0 8.1 8.2 8.2 8.3 8.3 8.4 8.4 8.3 8.3 8.2 8.1 7.9 7.8 7.7 7.5 7.4 7.3 7.2 7.1 7.0 6.9 6.8 6.7 6.6 6.4 6.3 6.1 5.9 5.7 5.4 5.2 5.0 4.7 4.5 4.3 4.0 3.8 3.6 3.5 3.3 3.2 3.1 3.0 2.9 2.9 2.8 2.8 2.8 2.8 2.8 2.8
14.1 14.0 13.9 13.7 13.6 13.5 13.3 13.2 13.1 13.0 12.8 12.7 12.6 12.6 12.5 12.4 12.3 12.3 12.2 12.1 12.0 11.9 11.8 11.7 11.5 11.3 11.2 10.9 10.7 10.5 10.2 10.0 9.7 9.5 9.2 9.0 8.8 8.5 8.4 8.2 8.1 7.9 7.8 7.8 7.7 7.7 7.7 7.6 7.7 7.7 7.7 7.7 7.7 7.7 7.8 7.8 7.8 7.9 7.9 8.0 8.0 8.0 8.0 8.0 8.0 8.0 7.9 7.9 7.8 7.7 7.6 7.5 7.4 7.3 7.2 7.1 7.0 6.9 6.9 6.8 6.7 6.6 6.5 6.3 6.2 6.0 5.8 5.6 5.4 5.1 4.9 4.6 4.4 4.1 3.9 3.7 3.5 3.3 3.1 3.0 2.8 2.7 2.7 2.6 2.6 2.6 2.6 2.6 2.6 2.6
14.4 14.3 14.2 14.1 13.9 13.8 13.7 13.5 13.4 13.2 13.1 13.0 12.9 12.8 12.7 12.6 12.5 12.4 12.3 12.2 12.1 12.0 11.9 11.8 11.6 11.4 11.3 11.0 10.8 10.6 10.3 10.1 9.8 9.6 9.3 9.1 8.8 8.6 8.4 8.2 8.1 8.0 7.9 7.8 7.7 7.7 7.7 7.7 7.7 7.7 7.7 7.7 7.8 7.8 7.8 7.8 7.9 7.9 7.9 7.9 7.9 7.9 7.9 7.8 7.8 7.7 7.7 7.6 7.5 7.4 7.3 7.2 7.1 7.0 7.0 6.9 6.9 6.8 6.7 6.7 6.6 6.5 6.4 6.3 6.1 5.9 5.7 5.5 5.3 5.1 4.8 4.5 4.3 4.0 3.8 3.5 3.3 3.1 2.9 2.8 2.6 2.5 2.4 2.4 2.3 2.3 2.3 2.3 2.3 2.4
14.7 14.6 14.5 14.4 14.3 14.1 14.0 13.8 13.7 13.5 13.4 13.2 13.1 13.0 12.9 12.8 12.6 12.5 12.4 12.3 12.2 12.1 12.0 11.8 11.7 11.5 11.3 11.1 10.9 10.7 10.4 10.2 9.9 9.7 9.4 9.2 8.9 8.7 8.5 8.3 8.2 8.0 7.9 7.8 7.8 7.7 7.7 7.7 7.7 7.7 7.8 7.8 7.8 7.9 7.9 7.9 7.9 7.9 7.9 7.9 7.9 7.8 7.8 7.7 7.7 7.6 7.5 7.4 7.3 7.2 7.1 7.0 6.9 6.9 6.8 6.7 6.7 6.6 6.6 6.5 6.5 6.4 6.3 6.2 6.0 5.9 5.7 5.5 5.2 5.0 4.7 4.5 4.2 3.9 3.7 3.4 3.2 3.0 2.8 2.6 2.4 2.3 2.2 2.1 2.1 2.1 2.1 2.1 2.1 2.1
15.0 14.9 14.8 14.7 14.6 14.4 14.3 14.1 14.0 13.8 13.6 13.5 13.3 13.2 13.0 12.9 12.8 12.6 12.5 12.4 12.3 12.2 12.0 11.9 11.7 11.6 11.4 11.2 11.0 10.7 10.5 10.3 10.0 9.8 9.5 9.3 9.0 8.8 8.6 8.4 8.3 8.1 8.0 7.9 7.8 7.8 7.8 7.8 7.8 7.8 7.8 7.9 7.9 7.9 8.0 8.0 8.0 8.0 8.0 7.9 7.9 7.8 7.8 7.7 7.6 7.5 7.4 7.3 7.2 7.1 7.0 6.9 6.8 6.7 6.7 6.6 6.5 6.5 6.5 6.4 6.3 6.3 6.2 6.1 5.9 5.8 5.6 5.4 5.2 4.9 4.7 4.4 4.2 3.9 3.6 3.4 3.1 2.9 2.7 2.5 2.3 2.2 2.0 2.0 1.9 1.9 1.8 1.8 1.9 1.9
15.2 15.2 15.1 15.0 14.9 14.7 14.6 14.4 14.2 14.0 13.9 13.7 13.5 13.3 13.2 13.0 12.8 12.7 12.6 12.4 12.3 12.2 12.0 11.9 11.7 11.6 11.4 11.2 11.0 10.8 10.6 10.3 10.1 9.9 9.6 9.4 9.1 8.9 8.7 8.5 8.4 8.2 8.1 8.0 7.9 7.9 7.9 7.9 7.9 7.9 7.9 8.0 8.0 8.0 8.0 8.1 8.1 8.0 8.0 8.0 7.9 7.8 7.8 7.7 7.6 7.4 7.3 7.2 7.1 7.0 6.9 6.8 6.7 6.6 6.5 6.5 6.4 6.4 6.3 6.3 6.2 6.2 6.1 6.0 5.8 5.7 5.5 5.4 5.1 4.9 4.7 4.4 4.1 3.9 3.6 3.3 3.1 2.8 2.6 2.4 2.2 2.0 1.9 1.8 1.7 1.6 1.6 1.6 1.6 1.6
15.5 15.4 15.3 15.3 15.1 15.0 14.8 14.6 14.4 14.2 14.0 13.8 13.6 13.4 13.3 13.1 12.9 12.7 12.6 12.4 12.3 12.2 12.0 11.9 11.7 11.6 11.4 11.2 11.1 10.9 10.6 10.4 10.2 10.0 9.7 9.5 9.3 9.1 8.9 8.7 8.5 8.4 8.2 8.1 8.1 8.0 8.0 8.0 8.0 8.0 8.0 8.0 8.1 8.1 8.1 8.1 8.1 8.1 8.1 8.0 8.0 7.9 7.8 7.7 7.6 7.4 7.3 7.2 7.0 6.9 6.8 6.7 6.6 6.5 6.4 6.4 6.3 6.3 6.2 6.2 6.1 6.1 6.0 5.9 5.8 5.7 5.5 5.3 5.1 4.9 4.7 4.4 4.2 3.9 3.6 3.3 3.1 2.8 2.5 2.3 2.1 1.9 1.8 1.6 1.5 1.5 1.4 1.4 1.4 1.4
15.7 15.6 15.6 15.5 15.3 15.2 15.0 14.8 14.6 14.4 14.2 14.0 13.8 13.6 13.3 13.1 13.0 12.8 12.6 12.4 12.3 12.1 12.0 11.9 11.7 11.6 11.4 11.3 11.1 10.9 10.7 10.5 10.3 10.1 9.9 9.7 9.4 9.2 9.0 8.8 8.7 8.5 8.4 8.3 8.2 8.1 8.1 8.1 8.0 8.1 8.1 8.1 8.1 8.1 8.2 8.2 8.2 8.2 8.1 8.1 8.0 7.9 7.8 7.7 7.6 7.5 7.3 7.2 7.0 6.9 6.8 6.6 6.5 6.4 6.4 6.3 6.2 6.2 6.1 6.1 6.0 6.0 5.9 5.8 5.7 5.6 5.5 5.3 5.1 4.9 4.7 4.5 4.2 3.9 3.6 3.4 3.1 2.8 2.5 2.3 2.0 1.8 1.7 1.5 1.4 1.3 1.2 1.2 1.2 1.2
15.8 15.8 15.7 15.6 15.5 15.4 15.2 15.0 14.8 14.6 14.3 14.1 13.9 13.6 13.4 13.2 13.0 12.8 12.6 12.4 12.3 12.1 12.0 11.8 11.7 11.6 11.4 11.3 11.1 11.0 10.8 10.6 10.4 10.2 10.0 9.8 9.6 9.4 9.2 9.0 8.8 8.7 8.5 8.4 8.3 8.3 8.2 8.2 8.1 8.1 8.1 8.1 8.2 8.2 8.2 8.2 8.2 8.2 8.2 8.1 8.0 8.0 7.9 7.7 7.6 7.5 7.3 7.2 7.0 6.9 6.7 6.6 6.5 6.4 6.3 6.2 6.2 6.1 6.1 6.0 6.0 5.9 5.9 5.8 5.7 5.6 5.5 5.3 5.2 5.0 4.7 4.5 4.3 4.0 3.7 3.4 3.1 2.8 2.5 2.3 2.0 1.8 1.6 1.4 1.2 1.1 1.0 1.0 0.9 0.9
15.9 15.9 15.9 15.8 15.7 15.5 15.3 15.1 14.9 14.7 14.4 14.2 13.9 13.7 13.5 13.2 13.0 12.8 12.6 12.4 12.3 12.1 12.0 11.8 11.7 11.6 11.4 11.3 11.2 11.0 10.9 10.7 10.5 10.4 10.2 10.0 9.8 9.6 9.4 9.2 9.0 8.9 8.7 8.6 8.5 8.4 8.3 8.3 8.2 8.2 8.2 8.2 8.2 8.2 8.2 8.2 8.2 8.2 8.2 8.1 8.1 8.0 7.9 7.8 7.6 7.5 7.3 7.2 7.0 6.9 6.8 6.6 6.5 6.4 6.3 6.2 6.1 6.1 6.0 6.0 5.9 5.9 5.8 5.8 5.7 5.6 5.5 5.4 5.2 5.0 4.8 4.6 4.3 4.1 3.8 3.5 3.2 2.9 2.6 2.3 2.0 1.7 1.5 1.3 1.1 1.0 0.9 0.8 0.7 0.7
16.0 16.0 15.9 15.9 15.7 15.6 15.4 15.2 15.0 14.8 14.5 14.3 14.0 13.7 13.5 13.3 13.0 12.8 12.6 12.4 12.2 12.1 11.9 11.8 11.7 11.6 11.4 11.3 11.2 11.1 10.9 10.8 10.7 10.5 10.3 10.1 10.0 9.8 9.6 9.4 9.2 9.0 8.9 8.7 8.6 8.5 8.4 8.3 8.3 8.2 8.2 8.2 8.2 8.2 8.2 8.2 8.2 8.2 8.1 8.1 8.0 8.0 7.9 7.8 7.6 7.5 7.4 7.2 7.1 6.9 6.8 6.6 6.5 6.4 6.3 6.2 6.1 6.1 6.0 6.0 5.9 5.9 5.8 5.8 5.7 5.6 5.5 5.4 5.3 5.1 4.9 4.7 4.4 4.1 3.8 3.5 3.2 2.9 2.6 2.3 2.0 1.7 1.5 1.2 1.0 0.8 0.7 0.6 0.5 0.5
16.0 16.0 16.0 15.9 15.8 15.6 15.5 15.3 15.1 14.8 14.6 14.3 14.1 13.8 13.5 13.3 13.0 12.8 12.6 12.4 12.2 12.1 11.9 11.8 11.7 11.6 11.5 11.4 11.3 11.1 11.0 10.9 10.8 10.6 10.5 10.3 10.1 10.0 9.8 9.6 9.4 9.2 9.1 8.9 8.7 8.6 8.5 8.4 8.3 8.3 8.2 8.2 8.2 8.2 8.2 8.2 8.1 8.1 8.1 8.1 8.0 7.9 7.9 7.8 7.7 7.5 7.4 7.3 7.1 7.0 6.8 6.7 6.6 6.4 6.3 6.2 6.2 6.1 6.0 6.0 5.9 5.9 5.9 5.8 5.7 5.7 5.6 5.5 5.3 5.2 5.0 4.7 4.5 4.2 3.9 3.6 3.3 3.0 2.6 2.3 2.0 1.7 1.4 1.2 0.9 0.7 0.6 0.5 0.4 0.3
16.0 16.0 16.0 15.9 15.8 15.6 15.5 15.3 15.1 14.8 14.6 14.4 14.1 13.8 13.6 13.3 13.1 12.8 12.6 12.4 12.2 12.1 11.9 11.8 11.7 11.6 11.5 11.4 11.3 11.2 11.1 11.0 10.9 10.8 10.6 10.5 10.3 10.1 9.9 9.8 9.6 9.4 9.2 9.0 8.9 8.7 8.6 8.5 8.4 8.3 8.2 8.2 8.1 8.1 8.1 8.1 8.1 8.1 8.0 8.0 8.0 7.9 7.8 7.8 7.7 7.6 7.4 7.3 7.2 7.0 6.9 6.8 6.6 6.5 6.4 6.3 6.2 6.2 6.1 6.0 6.0 5.9 5.9 5.9 5.8 5.7 5.6 5.5 5.4 5.2 5.0 4.8 4.6 4.3 4.0 3.7 3.4 3.1 2.7 2.4 2.0 1.7 1.4 1.1 0.9 0.7 0.5 0.3 0.2 0.2
16.0 15.9 15.9 15.8 15.7 15.6 15.5 15.3 15.1 14.9 14.6 14.4 14.1 13.9 13.6 13.4 13.1 12.9 12.7 12.5 12.3 12.1 12.0 11.8 11.7 11.6 11.5 11.4 11.4 11.3 11.2 11.1 11.0 10.9 10.7 10.6 10.4 10.3 10.1 9.9 9.7 9.5 9.3 9.1 9.0 8.8 8.7 8.5 8.4 8.3 8.2 8.2 8.1 8.1 8.0 8.0 8.0 8.0 8.0 8.0 7.9 7.9 7.8 7.8 7.7 7.6 7.5 7.4 7.3 7.1 7.0 6.9 6.7 6.6 6.5 6.4 6.3 6.2 6.2 6.1 6.1 6.0 6.0 5.9 5.9 5.8 5.7 5.6 5.5 5.3 5.1 4.9 4.7 4.4 4.1 3.8 3.5 3.1 2.8 2.4 2.1 1.7 1.4 1.1 0.9 0.6 0.4 0.3 0.2 0.1
15.9 15.8 15.8 15.7 15.7 15.5 15.4 15.2 15.1 14.9 14.6 14.4 14.2 13.9 13.7 13.4 13.2 12.9 12.7 12.5 12.3 12.2 12.0 11.9 11.8 11.7 11.6 11.5 11.4 11.3 11.3 11.2 11.1 11.0 10.8 10.7 10.6 10.4 10.2 10.0 9.8 9.6 9.4 9.2 9.1 8.9 8.7 8.5 8.4 8.3 8.2 8.1 8.0 8.0 8.0 7.9 7.9 7.9 7.9 7.9 7.9 7.8 7.8 7.8 7.7 7.6 7.5 7.5 7.3 7.2 7.1 7.0 6.9 6.8 6.6 6.5 6.5 6.4 6.3 6.2 6.2 6.1 6.0 6.0 5.9 5.8 5.8 5.6 5.5 5.4 5.2 5.0 4.7 4.5 4.2 3.9 3.6 3.2 2.9 2.5 2.1 1.8 1.5 1.2 0.9 0.6 0.4 0.2 0.1 0.0
15.7 15.7 15.7 15.6 15.6 15.5 15.3 15.2 15.0 14.8 14.6 14.4 14.2 14.0 13.7 13.5 13.2 13.0 12.8 12.6 12.4 12.2 12.1 11.9 11.8 11.7 11.6 11.5 11.5 11.4 11.3 11.2 11.1 11.0 10.9 10.8 10.6 10.5 10.3 10.1 9.9 9.7 9.5 9.3 9.1 8.9 8.7 8.6 8.4 8.3 8.2 8.1 8.0 7.9 7.9 7.9 7.8 7.8 7.8 7.8 7.8 7.8 7.8 7.8 7.7 7.7 7.6 7.5 7.5 7.4 7.3 7.1 7.0 6.9 6.8 6.7 6.6 6.5 6.4 6.3 6.3 6.2 6.1 6.1 6.0 5.9 5.8 5.7 5.6 5.4 5.2 5.0 4.8 4.5 4.3 4.0 3.6 3.3 2.9 2.6 2.2 1.9 1.5 1.2 0.9 0.7 0.4 0.3 0.1 0.0
