expect Device.of(0xfe00) == Device { major: 0xfe, minor: 0 }
expect Device.of(0x1238_8845) == Device { major: 0x888, minor: 0x12345 }
