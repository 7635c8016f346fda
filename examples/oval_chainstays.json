{
  "tolerance": 0.05,
  "min_butt": 40,
  "order": [
    "shell", "head_tube", "seat_tube", "down_tube", "top_tube",
    "left_chainstay", "right_chainstay", "left_seatstay", "right_seatstay"
  ],
  "stack": 560,
  "reach": 385,
  "shell": {
    "width": 68,
    "tubing": { "diameter": 40, "wall": 3 }
  },
  "head_tube": {
    "length": 150,
    "angle": 73,
    "tubing": { "diameter": 36, "wall": 1.1 }
  },
  "seat_tube": {
    "length": 540,
    "angle": 73.5,
    "tubing": {
      "diameter": 28.6,
      "wall": 0.6,
      "stock": {
        "length": 635,
        "butts": [
          { "at": "bottom", "length": 120, "wall": 0.9 }
        ]
      }
    }
  },
  "down_tube": {
    "above_head_tube_bottom": 40,
    "tubing": {
      "diameter": 31.8,
      "wall": 0.5,
      "stock": {
        "length": 650,
        "butts": [
          { "at": "rear", "length": 140, "wall": 0.8 },
          { "at": "front", "length": 100, "wall": 0.8 }
        ]
      }
    }
  },
  "top_tube": {
    "below_head_tube_top": 25,
    "below_seat_tube_top": 35,
    "tubing": {
      "diameter": 28.6,
      "wall": 0.5,
      "stock": {
        "length": 600,
        "butts": [
          { "at": "rear", "length": 130, "wall": 0.8 },
          { "at": "front", "length": 90, "wall": 0.8 }
        ]
      }
    }
  },
  "rear": {
    "axle_distance": 415,
    "drop": 70,
    "spacing": 136,
    "chainstays": {
      "offset": 20,
      "dropout": 30,
      "tubing": {
        "diameter": 12.5,
        "wall": 0.8,
        "ovals": [
          { "at": "front", "tall": 30, "wide": 17 }
        ]
      }
    },
    "seatstays": {
      "below_seat_tube_top": 45,
      "offset": 6,
      "dropout": 30,
      "tubing": { "diameter": 16, "wall": 0.7 }
    }
  }
}
