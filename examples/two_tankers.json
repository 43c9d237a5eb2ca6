{
  "depot": {"name": "Creamery", "x": 0, "y": 0},
  "speed_kmh": 45,
  "farms": [
    {"name": "Alder Carr", "x": -11.1, "y": -2.9, "litres": 2900, "opens": "06:00", "closes": "12:00", "minutes": 13},
    {"name": "Birks", "x": -12.1, "y": -2.8, "litres": 2600, "opens": "05:00", "closes": "09:00", "minutes": 12},
    {"name": "Crow Nest", "x": 8.4, "y": 7.4, "litres": 5100, "opens": "06:00", "closes": "12:00", "minutes": 16},
    {"name": "Dove Cote", "x": -6.3, "y": -9.2, "litres": 2900, "opens": "06:00", "closes": "12:00", "minutes": 13},
    {"name": "Eller Beck", "x": -8.0, "y": 12.0, "litres": 2500, "opens": "06:00", "closes": "12:00", "minutes": 12},
    {"name": "Far Field", "x": 8.4, "y": -8.6, "litres": 4800, "opens": "06:00", "closes": "12:00", "minutes": 15},
    {"name": "Gill Head", "x": 3.6, "y": 6.5, "litres": 3100, "opens": "06:00", "closes": "12:00", "minutes": 13},
    {"name": "Hazel Bank", "x": -11.6, "y": 3.0, "litres": 4900, "opens": "06:00", "closes": "12:00", "minutes": 16},
    {"name": "Intake", "x": 0.2, "y": -9.0, "litres": 4300, "opens": "08:30", "closes": "14:00", "minutes": 15},
    {"name": "Juniper", "x": -11.5, "y": 12.2, "litres": 3700, "opens": "06:00", "closes": "12:00", "minutes": 14},
    {"name": "Knoll Top", "x": -13.8, "y": -5.8, "litres": 4900, "opens": "06:00", "closes": "12:00", "minutes": 16},
    {"name": "Lane End", "x": 9.7, "y": 0.2, "litres": 4400, "opens": "06:00", "closes": "12:00", "minutes": 15},
    {"name": "Moss Side", "x": 2.8, "y": -1.9, "litres": 3500, "opens": "08:30", "closes": "14:00", "minutes": 14},
    {"name": "North Barn", "x": -5.5, "y": 8.8, "litres": 2700, "opens": "06:00", "closes": "12:00", "minutes": 12},
    {"name": "Oak Fold", "x": -12.7, "y": 3.5, "litres": 2300, "opens": "05:00", "closes": "09:00", "minutes": 12},
    {"name": "Park House", "x": 5.6, "y": -9.9, "litres": 3000, "opens": "08:30", "closes": "14:00", "minutes": 13},
    {"name": "Quarry Top", "x": -12.1, "y": 11.6, "litres": 4300, "opens": "06:00", "closes": "12:00", "minutes": 15},
    {"name": "Rook Hill", "x": -6.3, "y": -4.0, "litres": 4200, "opens": "08:30", "closes": "14:00", "minutes": 15},
    {"name": "Stone Rigg", "x": 3.8, "y": -8.4, "litres": 4500, "opens": "06:00", "closes": "12:00", "minutes": 15},
    {"name": "Thorn Garth", "x": 9.5, "y": 5.8, "litres": 3200, "opens": "05:00", "closes": "09:00", "minutes": 13}
  ],
  "tankers": [
    {"name": "Bluebell", "capacity": 16000, "leaves": "05:00", "back_by": "14:00", "runs": 3, "unload_minutes": 30},
    {"name": "Clover", "capacity": 16000, "leaves": "05:00", "back_by": "14:00", "runs": 3, "unload_minutes": 30}
  ]
}
