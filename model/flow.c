#include "flow.h"

#include <math.h>

typedef struct {
  double area, perimeter;
} Wetted;

// Adds the part of the straight ground between two points that lies under water.
static void add_ground(Wetted *wetted, SectionPoint from, SectionPoint to, double stage) {
  double deep = stage - from.elevation, shallow = stage - to.elevation;
  if (deep < shallow) {
    deep = stage - to.elevation;
    shallow = stage - from.elevation;
  }
  if (deep <= 0) return;

  double width = to.offset - from.offset, rise = to.elevation - from.elevation;
  double share = shallow >= 0 ? 1 : deep / (deep - shallow);
  double mean_depth = shallow >= 0 ? (deep + shallow) / 2 : deep / 2;
  wetted->area += share * width * mean_depth;
  wetted->perimeter += share * sqrt(width * width + rise * rise);
}

// Conveyance is A R^(2/3) / n, where the hydraulic radius R is the area over the wetted perimeter.
static double conveyance(Wetted wetted, double roughness) {
  if (wetted.perimeter == 0) return 0;
  return wetted.area * pow(wetted.area / wetted.perimeter, 2.0 / 3.0) / roughness;
}

double flow_discharge(const Section *section, double slope, double stage) {
  const SectionPoint *point = section->points, *last = point + section->point_count - 1;
  double total = 0;
  for (size_t zone = 0; zone < section->zone_count; zone++) {
    Wetted wetted = {0, 0};
    for (; point < last && point->zone == zone; point++) add_ground(&wetted, point[0], point[1], stage);
    total += conveyance(wetted, section->zones[zone].roughness);
  }
  return total * sqrt(slope);
}
