CUT LIST, in millimeters

shell, 40 diameter
  length, tip to tip      68.000
  right end               square
  left end                square

head_tube, 36 diameter
  length, tip to tip      150.000
  bottom end              square
  top end                 square

seat_tube, 28.6 diameter
  length, tip to tip      525.153
  between base lines      520.000
  between cuts, rear      525.153
  between cuts, left      520.000
  between cuts, front     525.153
  between cuts, right     520.000
  bottom end              mitered to shell
  top end                 square
  saw off stock, bottom   0.000
  butt remaining, bottom  114.847
  saw off stock, top      109.847

down_tube, 31.8 diameter
  length, tip to tip      594.237
  between base lines      560.687
  between cuts, top       578.927
  between cuts, left      585.780
  between cuts, bottom    573.794
  between cuts, right     585.780
  rear end                mitered to shell and seat_tube
  front end               mitered to head_tube
  saw off stock, rear     51.549
  butt remaining, rear    75.344
  saw off stock, front    4.214
  butt remaining, front   75.343

top_tube, 28.6 diameter
  length, tip to tip      522.595
  between base lines      500.280
  between cuts, top       505.931
  between cuts, left      522.234
  between cuts, bottom    506.184
  between cuts, right     522.234
  rear end                mitered to seat_tube
  front end               mitered to head_tube
  saw off stock, rear     57.077
  butt remaining, rear    60.140
  saw off stock, front    20.328
  butt remaining, front   60.140

left_chainstay, 22.2 diameter
  length, tip to tip      370.622
  between base lines      366.349
  between cuts, top       370.508
  between cuts, left      366.349
  between cuts, bottom    370.508
  between cuts, right     368.824
  rear end                square
  front end               mitered to shell

right_chainstay, 22.2 diameter
  length, tip to tip      370.622
  between base lines      366.349
  between cuts, top       370.508
  between cuts, left      368.824
  between cuts, bottom    370.508
  between cuts, right     366.349
  rear end                square
  front end               mitered to shell

left_seatstay, 16 diameter
  length, tip to tip      454.559
  between base lines      436.512
  between cuts, rear      449.494
  between cuts, left      454.235
  between cuts, front     437.890
  between cuts, right     441.701
  bottom end              square
  top end                 mitered to seat_tube

right_seatstay, 16 diameter
  length, tip to tip      454.559
  between base lines      436.512
  between cuts, rear      449.494
  between cuts, left      441.701
  between cuts, front     437.890
  between cuts, right     454.235
  bottom end              square
  top end                 mitered to seat_tube

TEMPLATE for seat_tube, bottom end
    around    height  mark
     0.000     5.153  rear
    22.462     0.000  left
    44.925     5.153  front
    67.387     0.000  right
    89.850     5.153  rear

TEMPLATE for down_tube, rear end
    around    height  mark
     0.000     0.000  top
    24.976     6.221  left
    49.951    13.107  bottom
    74.927     6.221  right
    99.903     0.000  top

TEMPLATE for down_tube, front end
    around    height  mark
     0.000    18.240  top
    24.976    18.872  right
    49.951     0.000  bottom
    74.927    18.872  left
    99.903    18.240  top

TEMPLATE for top_tube, rear end
    around    height  mark
     0.000     5.651  top
    22.462    12.687  left
    44.925     0.000  bottom
    67.387    12.687  right
    89.850     5.651  top

TEMPLATE for top_tube, front end
    around    height  mark
     0.000     0.000  top
    22.462     9.267  right
    44.925     5.904  bottom
    67.387     9.267  left
    89.850     0.000  top

TEMPLATE for left_chainstay, front end
    around    height  mark
     0.000     4.159  top
    17.436     2.475  right
    34.872     4.159  bottom
    52.308     0.000  left
    69.743     4.159  top

TEMPLATE for right_chainstay, front end
    around    height  mark
     0.000     4.159  top
    17.436     0.000  right
    34.872     4.159  bottom
    52.308     2.475  left
    69.743     4.159  top

TEMPLATE for left_seatstay, top end
    around    height  mark
     0.000    12.982  rear
    12.566     5.189  right
    25.133     1.378  front
    37.699    17.723  left
    50.265    12.982  rear

TEMPLATE for right_seatstay, top end
    around    height  mark
     0.000    12.982  rear
    12.566    17.723  right
    25.133     1.378  front
    37.699     5.189  left
    50.265    12.982  rear
