# The trains, in the order that they arrive.
train TGV 200.19
train TER1 72.36
train TER2 110
train Fret 300

siding S1 320
loop L1 200

order Fret TER2 TGV TER1
order Fret TGV TER2 TER1
