// Boils the parcels' results down to what a report shows.
import ./outcome { Finish }

pub data Summary { stranded: Int, flagged: Int, warm_minutes: i128 }

pub fn Summary.of(finishes: [Finish], warm_limit: Int) -> Summary {
  claim result.flagged == finishes.count(finish => finish.warm > warm_limit)

  var summary = Summary { stranded: 0, flagged: 0, warm_minutes: 0 }
  for finish in finishes {
    summary.stranded += Int(finish.ending is :stranded)
    summary.flagged += Int(finish.is_flagged(warm_limit))
    summary.warm_minutes += finish.warm
  }

  summary
}

// Returns at most `count` parcels, warmest first. A tie goes to the earlier parcel.
pub fn warmest(finishes: [Finish], count: Size) -> List<Finish> {
  var kept = Heap<Finish>()
  for finish in finishes {
    if kept.size < count {
      kept.push(finish, is_cooler)
    } else if kept.peek() is some(coolest) and is_cooler(coolest, finish) {
      kept.replace_first(finish, is_cooler)
    }
  }

  var list = kept.into_list()
  list.sort_with((a, b) => is_cooler(b, a))
  list
}

fn is_cooler(a: Finish, b: Finish) -> Bool {
  a.warm < b.warm or (a.warm == b.warm and a.parcel > b.parcel)
}
