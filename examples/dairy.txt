limit 30
depot dairy rate 60 unchilled
depot city rate 600
truck dairy city at 6:00 travel 1:30 every 1:00 until 8:00 holds 2
parcels milk dairy city at 5:45 count 3
