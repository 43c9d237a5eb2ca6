{"depot": {"name": "Dairy", "x": 0, "y": 0}, "speed_kmh": 60,
 "farms": [
   {"name": "Ash", "x": 3, "y": -4, "litres": 900, "opens": "5:00", "closes": "25:30", "minutes": 9},
   {"name": "Elm", "x": 0.25, "y": 0, "litres": 700}],
 "tankers": [
   {"name": "Red", "capacity": 2000, "leaves": "04:30", "back_by": "12:00", "route": ["Elm", "Ash"]},
   {"name": "Blue", "capacity": 1000, "leaves": "06:00"}],
 "roads": [
   {"from": "Ash", "to": "Elm", "km": 7.5},
   {"from": "Elm", "to": "Dairy", "km": 2, "minutes": 11, "one_way": true},
   {"from": "Dairy", "to": "Elm", "km": 0.25, "one_way": true}]}
