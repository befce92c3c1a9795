train TGV 200.19 21:40
train TER1 72.36 22:15
train TER2 110 24:05
departures 29:40 30:05 30:30
min-stay 20

siding S1 320
loop L1 100

order TER2 TGV TER1
order TGV TER1 TER2
