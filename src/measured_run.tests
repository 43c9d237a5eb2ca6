import random
import ./model
import ./sample_days { along_a_road, farm_count, random_day }

test "leaving later makes a run later only once it has used up its wait" {
  var day = along_a_road([10, 20], 1)
  day.farms[0].opens = 40
  day.farms[1].closes = 45
  run = MeasuredRun.new(day, [0, 1])
  expect [0, 30, 31].map(leaves => run.back(leaves)) == [70, 70, 71]
  expect [0, 30, 31].map(leaves => run.deadlines[0].minutes_late(leaves)) == [5, 5, 6]
}

test "a run is as late at each farm as the model's, whenever it leaves" (seed: u32, leaves: u8) {
  var rng = random.new(seed), day = random_day(edit rng)
  var farms = List.filled_by(farm_count, id => FarmId(id))
  rng.shuffle(edit farms)
  farms.truncate(rng.between(1, farm_count))
  (day.tankers[0].leaves, day.tankers[0].back_by) = (leaves, 0)
  run = MeasuredRun.new(day, farms)
  lateness = farms.map(farm => {
    run.deadlines_at_risk(leaves)
        .first_where(deadline => deadline.farm == farm)
        ?.minutes_late(leaves)
      else 0
  })

  expect lateness + [run.back(leaves)] == model.lateness(day, 0, [farms])[1..]
}
