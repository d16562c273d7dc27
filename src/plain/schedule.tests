// What the planners supply. Depots, links, trucks and batches refer to each other by position.
import ../network { Link }

// These limits keep a sorter's arithmetic inside 64 bits, and a parcel's number inside 32.
pub const max_minutes = 1_000_000_000
pub const max_count = 2_000_000_000

// A length of time, or a time counted from the start of the run.
pub type Minutes = Int where 0 <= it <= max_minutes
pub type Count = Int where 1 <= it <= max_count

// `owner` is the depot whose sorter it uses, which may be itself.
pub data Depot {
  name: Text,
  owner: Size,
  parcels_per_hour: Count,
  transfer: Int,
  is_chilled: Bool,
  group: Text?,
}

// One departure.
pub data Truck { link: Size, departs: Minutes, travel: Minutes, capacity: Count, is_chilled: Bool }

pub fn Truck.arrives(self) -> Int { @departs + @travel }

// The parcels of one line of the file. Parcels are numbered from 0, in the order of the lines.
pub data Batch { name: Text, origin: Size, destination: Size, first_parcel: Size, count: Count }

// Some of a batch's parcels, which reach its origin together.
pub data HandIn { minute: Minutes, batch: Size, first_parcel: Size, count: Count }

// Trucks and hand-ins are in order of time, and then in the order of the file.
pub data Network {
  warm_limit: Minutes,
  follows_timetable: Bool,
  depots: List<Depot>,
  links: List<Link>,
  trucks: List<Truck>,
  batches: List<Batch>,
  hand_ins: List<HandIn>,
}

// The minute of the last truck's arrival or the last hand-in.
pub fn Network.end_of_schedule(self) -> Int {
  var end: Int = @hand_ins.last()?.minute else 0
  for truck in @trucks { end = max(end, truck.arrives()) }
  end
}

pub fn Network.batch_of(self, parcel: Int) -> read Batch {
  @batches[@batches.partition_point(batch => batch.first_parcel + batch.count <= parcel)]
}

// A parcel that's alone in its batch has the batch's name. Others are brie/1, brie/2 and so on.
pub fn Batch.add_parcel_name(self, parcel: Int, edit text: Text) {
  text.add(@name)
  if @count > 1 { text.add("/{parcel - @first_parcel + 1}") }
}
