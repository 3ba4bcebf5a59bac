{
  "margin": 25,
  "volumes": {
    "press": {"shape": "box", "size": [600, 400, 900], "at": [1300, -700, 450]},
    "column": {"shape": "cylinder", "radius": 100, "length": 3000, "at": [1200, 0, 1500]},
    "lamp": {"shape": "sphere", "radius": 120, "at": [0, 900, 1400]}
  },
  "tools": {
    "probe": {
      "mount": {"at": [0, 0, 50]},
      "tip": {"at": [0, 0, 600]},
      "parts": [
        {"shape": "cylinder", "radius": 30, "length": 100, "at": [0, 0, 50]},
        {"shape": "cylinder", "radius": 5, "length": 500, "at": [0, 0, 350]}
      ]
    },
    "camera": {
      "mount": {"at": [-90, 0, 0], "rpy": [0, 0, 90]},
      "parts": [{"shape": "box", "size": [80, 60, 120], "at": [0, 0, 60]}]
    }
  }
}
