CUT LIST, in millimeters

head_tube, 36 diameter
  length, tip to tip      150.000
  bottom end              square
  top end                 square
  saw off stock, bottom   0.000
  saw off stock, top      0.000

shell, 38.1 diameter
  length, tip to tip      68.000
  right end               square
  left end                square
  saw off stock, right    0.000
  saw off stock, left     7.000

down_tube, 31.8 diameter
  length, tip to tip      596.245
  between base lines      568.319
  between cuts, top       594.053
  between cuts, left      587.229
  between cuts, bottom    575.755
  between cuts, right     587.229
  rear end                mitered to shell
  front end               mitered to head_tube
  saw off stock, rear     53.404
  butt remaining, rear    79.160
  saw off stock, front    0.351
  butt remaining, front   79.159

seat_tube, 28.6 diameter
  length, tip to tip      526.459
  between base lines      512.830
  between cuts, rear      526.459
  between cuts, left      520.950
  between cuts, front     512.830
  between cuts, right     520.950
  bottom end              mitered to shell and down_tube
  top end                 square
  saw off stock, bottom   0.000
  butt remaining, bottom  106.371
  saw off stock, top      108.541

top_tube, 28.6 diameter
  length, tip to tip      522.595
  between base lines      500.280
  between cuts, top       505.931
  between cuts, left      522.234
  between cuts, bottom    506.184
  between cuts, right     522.234
  rear end                mitered to seat_tube
  front end               mitered to head_tube
  saw off stock, rear     57.077
  butt remaining, rear    60.140
  saw off stock, front    20.328
  butt remaining, front   60.140

TEMPLATE for down_tube, rear end
    around    height  mark
     0.000     7.436  top
    24.976     0.000  left
    49.951     7.436  bottom
    74.927     0.000  right
    99.903     7.436  top

TEMPLATE for down_tube, front end
    around    height  mark
     0.000    18.298  top
    24.976    18.910  right
    49.951     0.000  bottom
    74.927    18.910  left
    99.903    18.298  top

TEMPLATE for seat_tube, bottom end
    around    height  mark
     0.000    13.629  rear
    22.462     8.120  left
    44.925     0.000  front
    67.387     8.120  right
    89.850    13.629  rear

TEMPLATE for top_tube, rear end
    around    height  mark
     0.000     5.651  top
    22.462    12.687  left
    44.925     0.000  bottom
    67.387    12.687  right
    89.850     5.651  top

TEMPLATE for top_tube, front end
    around    height  mark
     0.000     0.000  top
    22.462     9.267  right
    44.925     5.904  bottom
    67.387     9.267  left
    89.850     0.000  top
