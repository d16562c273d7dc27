// network_file.tests compares what's read with the plain version. This only checks that the usual
// lines don't miss the quick way.
fn is_quick(line: Str) -> Bool {
  var short_names = ShortNames.new(), long_names = Map<Text, Size>(), draft = Draft.new()
  for depot, name in ["a", "zürich", "sixteen-bytes-xx", "newcastle-upon-tyne"] {
    short_names.add(name, u32(depot))
    long_names[name] = depot
  }

  read("{line}\n" + "#".repeat(reach), 0, short_names, long_names, edit draft) == line.size + 1
}

test is_quick {
  "parcels p a a at 0"               => true
  "parcels Az_-.09 zürich sixteen-bytes-xx count 5 at 9999999:59\r" => true
  "parcels p newcastle-upon-tyne a at 0:05 count 20 every 240 until 20159" => true
  "parcels p a a at 0 # A comment."  => false
  "parcels p a a at 05:30 count 02"  => true
  "parcels p a a at 0530"            => false
  "parcels p a a at 12345678"        => false
  "parcels p a sixteen-bytes-x at 0" => false
}
