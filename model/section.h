// A surveyed river cross-section. This model needs only C's standard library.
// Lengths are in meters, and elevations share the gauge's datum.
#ifndef SECTION_H
#define SECTION_H

#include <stdbool.h>
#include <stddef.h>

// A surveyed point. The ground from it to the next point belongs to its zone.
typedef struct {
  double offset, elevation;
  size_t zone;
} SectionPoint;

// A strip of the section with one roughness, which is Manning's n.
typedef struct {
  const char *name;
  double roughness;
} SectionZone;

typedef struct {
  char *text;  // The survey file, which the zones' names point into.
  SectionPoint *points;
  SectionZone *zones;
  size_t point_count, zone_count;
} Section;

// `line` is 0 if the problem is with the file as a whole.
typedef struct {
  const char *reason;
  size_t line;
} SectionError;

// Reads a survey in the format that README.md gives. If it returns false, it has set `error`, and
// there's nothing to free.
bool section_load(Section *section, const char *path, SectionError *error);
void section_free(Section *section);

// Returns NULL if no zone has this name.
SectionZone *section_find_zone(const Section *section, const char *name);

// The elevation of the lowest ground.
double section_bed(const Section *section);

// The elevation of the lower end of the survey, above which water would leave it.
double section_top(const Section *section);

#endif
