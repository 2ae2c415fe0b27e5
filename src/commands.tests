expect parse(" slope\t1e-3  # from the flood marks") == :slope(0.001)
expect parse("roughness left 0.06") == :roughness("left", 0.06)
expect parse(each("", "  ", "# slope 0.1")) is none
expect parse(each("slop 0.1", "quit now")) fails Mistake.unknown_command
expect parse([0xff]) fails Mistake.unknown_command

expect parse(
  "slope {each("", "0", "-0.1", "1.1", "nan", "inf", "0,001", "0.1 0.2")}"
) fails Mistake.bad_slope

expect parse(
  "roughness left {each("", "0", "1e-320", "11", "nan", "0.1 0.2")}"
) fails Mistake.bad_roughness

expect parse("breaks 2.6 -1.300  # the weir drowns") == :breaks([2.6, -1.3])
expect parse("breaks none") == :breaks([])
expect parse("breaks 2.2 1 2.20") fails Mistake.repeated_break

expect parse(
  "breaks {each("", "# 2.2", "none 2", "2 none", "2.2005", "10000.001", "nan", "1,3")}"
) fails Mistake.bad_breaks
