// Steady, uniform flow through a section, by Manning's equation.
#ifndef FLOW_H
#define FLOW_H

#include "section.h"

// Returns the discharge in cubic meters per second, for an energy slope and a water level.
// Each zone conveys its own share, and the water between two zones adds no friction.
double flow_discharge(const Section *section, double slope, double stage);

#endif
