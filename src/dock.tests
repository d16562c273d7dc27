type Few = Int where 0 <= it <= 4
type Step = add(sorting_time: Few) | truck(minutes_early: Few, capacity: Few)

test "a dock agrees with a plain list" (steps: List<Step>) {
  var dock = Dock.new(), model = List<Waiting>(), now = 0
  for number, step in steps {
    match step {
      :add(sorting_time) => {
        now += sorting_time
        waiting = Waiting {
          parcel: Parcel { number: u32(number), step: 0, destination: 0, warm: 0 },
          arrived: 0,
          sorted: now,
        }

        dock.add(waiting)
        model.push(waiting)
      }
      :truck(minutes_early, capacity) => {
        count = min(model.count(waiting => waiting.sorted <= now - minutes_early), capacity)
        expect dock.ready(now - minutes_early, capacity) == model[..count]
        dock.remove_first(count)
        model.remove_range(0, count)
      }
    }

    expect dock.waiting() == model
  }
}
