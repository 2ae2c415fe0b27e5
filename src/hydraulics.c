// The C side of hydraulics.stet, which passes each call on to the model in model/.
// files: model
// cc: -Imodel model/flow.c model/section.c -lm
#include <stdlib.h>
#include <string.h>
#include "flow.h"
#include "section.h"
#include "stet.h"

struct Model {
  Section section;
  double slope;
};

static void hydraulics_free_Model(Model *self) {
  section_free(&self->section);
  free(self);
}

static bool is_c_string(Text text) { return strlen(text.data) == text.size; }

static StetOutcome hydraulics_Model_open(Text surveys, Text name, double slope, StetOutcome ok(Model *result)) {
  if (!is_c_string(name) || strchr(name.data, '/')) return stet_fail("expected the name of a file in the survey folder");

  Text path = {0};
  stet_append(&path, surveys.data, surveys.size);
  stet_append(&path, "/", 1);
  stet_append(&path, name.data, name.size + 1);

  Section section;
  SectionError error;
  if (!section_load(&section, path.data, &error)) {
    return error.line > 0 ? stet_fail("%s, on line %zu", error.reason, error.line) : stet_fail("%s", error.reason);
  }

  Model *model = malloc(sizeof *model);
  if (!model) abort();
  *model = (Model){.section = section, .slope = slope};
  return ok(model);
}

static Extent hydraulics_Model_extent(Model *self) {
  return (Extent){.bed = section_bed(&self->section), .top = section_top(&self->section)};
}

static ZoneList hydraulics_Model_zones(Model *self) {
  ZoneList zones = {0};
  for (size_t i = 0; i < self->section.zone_count; i++) {
    SectionZone zone = self->section.zones[i];
    stet_push(&zones, (Zone){.name = stet_string(zone.name), .roughness = zone.roughness});
  }
  return zones;
}

static double hydraulics_Model_slope(Model *self) { return self->slope; }

static void hydraulics_Model_set_slope(Model *self, double slope) { self->slope = slope; }

static bool hydraulics_Model_set_roughness(Model *self, Text name, double roughness) {
  SectionZone *zone = is_c_string(name) ? section_find_zone(&self->section, name.data) : NULL;
  if (zone) zone->roughness = roughness;
  return zone != NULL;
}

static F64List hydraulics_Model_discharges(Model *self, F64Slice stages) {
  F64List discharges = {.data = stet_allocate(stages.size * sizeof(double)), .size = stages.size};
  for (size_t i = 0; i < stages.size; i++) {
    discharges.data[i] = flow_discharge(&self->section, self->slope, stages.data[i]);
  }
  return discharges;
}
