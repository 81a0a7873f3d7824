expect containing(0b1110_1101_1100, 0b0100_0011_0100) == 0b1110_0001_1100
expect containing(u64.max_value(), 1 << 40) == u64.max_value()
expect span(2, 5) == 0b1_1100 and span(-3, 70) == u64.max_value() and span(64, 70) == 0
expect starts(0b1111_0110_1110, 3) == 0b0011_0000_0010
expect extended(0b0011_0000_0010, 3) == 0b1111_0000_1110
expect starts(u64.max_value(), 62) == 0b111 and extended(0b111, 62) == u64.max_value()
