batch,temperature,day,attribute,value
A,25,0,crunch,9.0
A,25,0,rancidity,0.82
A,25,0,vitamin,99.5
A,35,21,crunch,8.66
A,35,21,rancidity,1.08
A,35,21,vitamin,95.8
A,35,42,crunch,8.39
A,35,42,rancidity,1.31
A,35,42,vitamin,91.2
A,35,63,crunch,7.84
A,35,63,rancidity,1.7
A,35,63,vitamin,86.8
A,35,84,crunch,7.54
A,35,84,rancidity,2.32
A,35,84,vitamin,83.4
A,40,21,crunch,8.64
A,40,21,rancidity,1.24
A,40,21,vitamin,90.2
A,40,42,crunch,7.95
A,40,42,rancidity,1.76
A,40,42,vitamin,83.6
A,40,63,crunch,7.5
A,40,63,rancidity,2.68
A,40,63,vitamin,75.5
A,40,84,crunch,6.88
A,40,84,rancidity,4.01
A,40,84,vitamin,69.8
A,45,21,crunch,8.16
A,45,21,rancidity,1.45
A,45,21,vitamin,85.3
A,45,42,crunch,7.43
A,45,42,rancidity,2.77
A,45,42,vitamin,74.1
A,45,63,crunch,6.63
A,45,63,rancidity,4.97
A,45,63,vitamin,61.9
A,45,84,crunch,6.01
A,45,84,rancidity,9.27
A,45,84,vitamin,53.7
A,55,7,crunch,8.49
A,55,7,rancidity,1.86
A,55,7,vitamin,84.6
A,55,14,crunch,8.03
A,55,14,rancidity,3.99
A,55,14,vitamin,72.5
A,55,21,crunch,7.58
A,55,21,rancidity,9.07
A,55,21,vitamin,61.9
B,25,0,crunch,8.9
B,25,0,rancidity,0.77
B,25,0,vitamin,99.9
B,35,21,crunch,8.56
B,35,21,rancidity,1.02
B,35,21,vitamin,95.9
B,35,42,crunch,8.32
B,35,42,rancidity,1.38
B,35,42,vitamin,90.8
B,35,63,crunch,8.0
B,35,63,rancidity,1.83
B,35,63,vitamin,86.7
B,35,84,crunch,7.62
B,35,84,rancidity,2.28
B,35,84,vitamin,83.1
B,40,21,crunch,8.52
B,40,21,rancidity,1.21
B,40,21,vitamin,91.1
B,40,42,crunch,7.96
B,40,42,rancidity,1.81
B,40,42,vitamin,83.5
B,40,63,crunch,7.31
B,40,63,rancidity,2.96
B,40,63,vitamin,76.6
B,40,84,crunch,6.95
B,40,84,rancidity,4.33
B,40,84,vitamin,70.4
B,45,21,crunch,8.28
B,45,21,rancidity,1.53
B,45,21,vitamin,85.4
B,45,42,crunch,7.35
B,45,42,rancidity,2.88
B,45,42,vitamin,73.4
B,45,63,crunch,6.73
B,45,63,rancidity,5.65
B,45,63,vitamin,63.0
B,45,84,crunch,5.96
B,45,84,rancidity,11.12
B,45,84,vitamin,52.1
B,55,7,crunch,8.53
B,55,7,rancidity,1.96
B,55,7,vitamin,85.2
B,55,14,crunch,8.01
B,55,14,rancidity,4.38
B,55,14,vitamin,72.4
B,55,21,crunch,7.44
B,55,21,rancidity,10.28
B,55,21,vitamin,61.2
C,25,0,crunch,8.98
C,25,0,rancidity,0.72
C,25,0,vitamin,100.8
C,35,21,crunch,8.64
C,35,21,rancidity,1.17
C,35,21,vitamin,95.1
C,35,42,crunch,8.1
C,35,42,rancidity,1.58
C,35,42,vitamin,89.9
C,35,63,crunch,7.79
C,35,63,rancidity,2.04
C,35,63,vitamin,87.5
C,35,84,crunch,7.49
C,35,84,rancidity,2.84
C,35,84,vitamin,81.4
C,40,21,crunch,8.6
C,40,21,rancidity,1.3
C,40,21,vitamin,91.8
C,40,42,crunch,7.98
C,40,42,rancidity,2.13
C,40,42,vitamin,84.2
C,40,63,crunch,7.32
C,40,63,rancidity,3.44
C,40,63,vitamin,77.4
C,40,84,crunch,6.94
C,40,84,rancidity,5.59
C,40,84,vitamin,70.7
C,45,21,crunch,8.26
C,45,21,rancidity,1.72
C,45,21,vitamin,85.5
C,45,42,crunch,7.44
C,45,42,rancidity,3.47
C,45,42,vitamin,73.6
C,45,63,crunch,6.72
C,45,63,rancidity,7.45
C,45,63,vitamin,64.2
C,45,84,crunch,5.99
C,45,84,rancidity,16.2
C,45,84,vitamin,53.0
C,55,7,crunch,8.39
C,55,7,rancidity,2.24
C,55,7,vitamin,85.1
C,55,14,crunch,7.96
C,55,14,rancidity,6.39
C,55,14,vitamin,71.9
C,55,21,crunch,7.46
C,55,21,rancidity,18.11
C,55,21,vitamin,62.3
