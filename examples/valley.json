{
  "depot": {"name": "Creamery", "x": 0, "y": 0},
  "speed_kmh": 45,
  "farms": [
    {"name": "Ashgrove", "x": 4.4, "y": 6.8, "litres": 5300, "opens": "05:00", "closes": "09:00", "minutes": 16},
    {"name": "Beckside", "x": 12.3, "y": 7.7, "litres": 3500, "opens": "07:30", "closes": "12:00", "minutes": 13},
    {"name": "Cold Harbour", "x": -16.1, "y": -9.6, "litres": 4300, "opens": "06:00", "closes": "11:00", "minutes": 15},
    {"name": "Damson Hill", "x": 13.3, "y": -3.3, "litres": 2600, "opens": "07:30", "closes": "12:00", "minutes": 12},
    {"name": "Elm Tree", "x": -9.0, "y": 6.5, "litres": 4600, "opens": "06:00", "closes": "11:00", "minutes": 15},
    {"name": "Fellgate", "x": -11.4, "y": 10.3, "litres": 4400, "opens": "05:00", "closes": "09:00", "minutes": 15},
    {"name": "Glebe", "x": 9.4, "y": -12.0, "litres": 4800, "opens": "05:00", "closes": "09:00", "minutes": 16},
    {"name": "High Moor", "x": -13.2, "y": 13.2, "litres": 2000, "opens": "05:00", "closes": "09:00", "minutes": 11},
    {"name": "Ivy House", "x": 9.8, "y": 12.9, "litres": 3000, "opens": "05:00", "closes": "09:00", "minutes": 13},
    {"name": "Jackdaw", "x": -7.6, "y": 12.9, "litres": 5400, "opens": "07:30", "closes": "12:00", "minutes": 17},
    {"name": "Kiln Bank", "x": 4.5, "y": -8.9, "litres": 3200, "opens": "06:00", "closes": "11:00", "minutes": 13},
    {"name": "Long Acre", "x": -7.2, "y": -3.9, "litres": 3000, "opens": "05:00", "closes": "09:00", "minutes": 13},
    {"name": "Mill Pond", "x": -8.5, "y": -4.7, "litres": 2000, "opens": "07:30", "closes": "12:00", "minutes": 11},
    {"name": "Nether End", "x": 6.4, "y": -4.5, "litres": 3900, "opens": "06:00", "closes": "11:00", "minutes": 14}
  ],
  "tankers": [
    {"name": "Bluebell", "capacity": 22000, "leaves": "05:00", "back_by": "12:30", "route": ["Ashgrove", "Cold Harbour", "Elm Tree", "Beckside", "Damson Hill"]},
    {"name": "Clover", "capacity": 22000, "leaves": "05:00", "back_by": "12:30", "route": ["Fellgate", "Glebe", "High Moor", "Ivy House", "Jackdaw"]},
    {"name": "Daisy", "capacity": 22000, "leaves": "05:00", "back_by": "12:30", "route": ["Long Acre", "Kiln Bank", "Nether End", "Mill Pond"]}
  ],
  "roads": [
    {"from": "Creamery", "to": "High Moor", "km": 24, "minutes": 40}
  ]
}
