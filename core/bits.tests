expect spread_up(0b0000_0100, 0b1101_1011) == 0b0001_1100
expect spread_down(0b0010_0000, 0b1101_1011) == 0b0011_1000
expect spread_up(1, u64.max_value()) == u64.max_value()
expect spread_down(1 << 63, u64.max_value()) == u64.max_value()
