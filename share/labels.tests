import ./hours { march }

expect hour(march(1, 19)) == "Mon 1 Mar, 19:00"
expect hour(march(7, 2)) == "Sun 7 Mar, 02:00"
