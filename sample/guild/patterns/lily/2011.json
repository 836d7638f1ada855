{
  "title": "Lily Shawl",
  "designer": "Aino Kask",
  "motifs": {"center": "buds", "border": "eyelets", "edging": "peaks"},
  "sizes": {
    "swatch": {
      "center": {"start": {"cast_on": 29}, "passes": 1},
      "border": {"start": "carry_on", "passes": 1},
      "edging": {"start": {"cast_on": 31}, "passes": 1}
    },
    "full": {
      "center": {"start": {"cast_on": 141}, "passes": 60},
      "border": {"start": "carry_on", "passes": 1},
      "edging": {"start": {"cast_on": 341}, "passes": 7}
    }
  }
}
