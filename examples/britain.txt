# One day of a small chilled network. Times count from midnight.
limit 40

depot glasgow rate 300 group scotland
depot aberdeen rate 240 group scotland
depot leeds rate 420 group north
depot grimsby rate 360 group north
depot london rate 600 group south
depot london-vans rate 300 group south unchilled
depot bristol rate 180 group south

truck aberdeen glasgow at 6:00 travel 2:45 every 4:00 until 18:00
truck glasgow leeds at 5:30 travel 3:50 every 4:00 until 21:30 holds 250
truck leeds glasgow at 7:00 travel 3:50 every 6:00 until 25:00
truck grimsby leeds at 5:00 travel 1:20 every 2:00 until 15:00
truck leeds london at 7:00 travel 3:30 every 2:00 until 27:00 holds 300
truck london leeds at 8:00 travel 3:30 every 4:00 until 20:00
truck bristol london at 7:15 travel 2:10 every 3:00 until 16:15
truck london london-vans at 6:00 travel 0 every 15 until 32:00  # A conveyor to the yard next door.

parcels salmon aberdeen london at 5:00 count 90 every 4:00 until 13:00
parcels haddock grimsby london-vans at 4:30 count 80 every 2:00 until 10:30
parcels cheddar bristol glasgow at 6:30 count 45 every 3:00 until 12:30
parcels insulin london leeds at 7:45
