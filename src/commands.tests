expect parse(" slope\t1e-3  # from the flood marks") == :slope(0.001)
expect parse("roughness left 0.06") == :roughness("left", 0.06)
expect parse(each("", "  ", "# slope 0.1")) is none
expect parse(each("slop 0.1", "quit now")) fails Mistake.unknown_command
expect parse([0xff]) fails Mistake.unknown_command

expect parse(
  "slope {each("", "0", "-0.1", "1.1", "nan", "inf", "0,001", "0.1 0.2")}"
) fails Mistake.bad_slope

expect parse(
  "roughness left {each("", "0", "1e-320", "11", "nan", "0.1 0.2")}"
) fails Mistake.bad_roughness
