assay A1: 100 uM
assay A3: 50 uM
assay A5: 25 uM
assay A7: 12.5 uM
assay C3 came through:
  trough A1
  trough A2
  series B1
  series B2
Its history:
  step 1: 3000000 nL from outside to trough A1
  step 2: 12000000 nL from outside to trough A2
  step 3: 200000 nL from trough A1 to series B1
  step 4: 100000 nL from trough A2 to series B2
  step 5: 100000 nL from series B1 to series B2
  step 26: 20000 nL from series B2 to assay C3
To reach 15 uM, add 46667 nL
A second copy is refused: plate 1, row 0, column 0 has 10000 within reach, not 20000
Step 27 normalizes the series. Its first row begins:
  series A1 to normalized A1: 1500 nL and 23500 nL of buffer, at 6 uM
  series A2 to normalized A2: 3000 nL and 22000 nL of buffer, at 6 uM
  series A3 to normalized A3: 6000 nL and 19000 nL of buffer, at 6 uM
  series A4 to normalized A4: skipped as too little
  series A5 to normalized A5: skipped as too little
  series A6 to normalized A6: skipped as too weak
