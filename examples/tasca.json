{
  "name": "Tasca do Monte",
  "places": {
    "street": {"space_mm": 2000},
    "porch": {"space_mm": 1100, "in_line": [["front door", "inner door"]]},
    "dining room": {"space_mm": 1800},
    "table": {"space_mm": 1500},
    "toilet": {"space_mm": 1500}
  },
  "passages": {
    "front door": {
      "from": "street", "to": "porch", "width_mm": 900, "steps_mm": [140], "slope_percent": 0,
      "staff_ramp": {"width_mm": 800, "slope_percent": 12}
    },
    "inner door": {
      "from": "porch", "to": "dining room", "width_mm": 850, "steps_mm": [], "slope_percent": 0
    },
    "aisle": {
      "from": "dining room", "to": "table", "width_mm": 1000, "steps_mm": [], "slope_percent": 0
    },
    "toilet door": {"from": "dining room", "to": "toilet", "steps_mm": [], "slope_percent": 0}
  }
}
