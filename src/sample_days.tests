// Days for the other modules' tests.
import ./day { Day, Farm, Point, Tanker }

// The depot is at 0 on a straight road, and farms a, b, c and so on are at these kilometres. Each
// has 100 litres and is always open. Tankers hold 1,000 litres, and drive a kilometre a minute.
pub fn along_a_road(kms: [u8], tanker_count: u8) -> Day {
  Day {
    farms: List.filled_by(kms.size, id => {
      Farm { name: "{Char(u8(97 + id))}", litres: 100, opens: 0, closes: none, pumping: 0 }
    }),
    tankers: List.filled_by(tanker_count, id => {
      Tanker { name: "T{id + 1}", capacity: 1000, leaves: 0, back_by: none }
    }),
    depot_name: "Dairy",
    depot_point: Point { x: 0, y: 0 },
    farm_points: kms.map(km => some(Point { x: Int(km) * 1000, y: 0 })),
    speed_kmh: 60,
    roads: Map(),
  }
}
