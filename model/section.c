#include "section.h"

#include <errno.h>
#include <math.h>
#include <stdio.h>
#include <stdlib.h>
#include <string.h>

enum { OFFSET, ELEVATION, ZONE, ROUGHNESS, COLUMN_COUNT };

static const char *const column_names[COLUMN_COUNT] = {"offset", "elevation", "zone", "roughness"};
static const char byte_order_mark[] = "\xef\xbb\xbf";
static const char name_characters[] = "abcdefghijklmnopqrstuvwxyzABCDEFGHIJKLMNOPQRSTUVWXYZ0123456789_-";

// Functions here that return a string return the reason for a refusal, or NULL if all is well.

static void *resize(void *memory, size_t size) {
  void *resized = realloc(memory, size);
  if (!resized) abort();
  return resized;
}

static const char *read_text(const char *path, char **text) {
  FILE *file = fopen(path, "rb");
  if (!file) return strerror(errno);

  size_t size = 0, capacity = 2048;
  do {
    capacity *= 2;
    *text = resize(*text, capacity + 1);
    size += fread(*text + size, 1, capacity - size, file);
  } while (size == capacity);
  (*text)[size] = '\0';

  const char *reason = ferror(file) ? strerror(errno) : NULL;
  fclose(file);
  if (reason) return reason;
  return strlen(*text) == size ? NULL : "it isn't plain text";
}

// Cuts off and returns what comes before the next separator, without the spaces around it.
// After the last piece, `*rest` is NULL.
static char *next_piece(char **rest, char separator) {
  char *start = *rest, *found = strchr(start, separator);
  char *end = found ? found : start + strlen(start);
  *rest = found ? found + 1 : NULL;
  while (end > start && strchr(" \t\r", end[-1])) end--;
  *end = '\0';
  return start + strspn(start, " \t");
}

// Such as #N/A, #REF! or #NAME?.
static bool is_spreadsheet_error(const char *cell) {
  if (strcmp(cell, "#N/A") == 0) return true;
  return *cell == '#' && !strpbrk(cell, " \t") && strchr("!?", cell[strlen(cell) - 1]);
}

// Cells that are left off the end of a line are empty.
static const char *split_cells(char *line, const char *cells[COLUMN_COUNT]) {
  for (int column = 0; column < COLUMN_COUNT; column++) cells[column] = line ? next_piece(&line, ',') : "";
  return line ? "there are more than four cells" : NULL;
}

static const char *check_header(const char *cells[COLUMN_COUNT]) {
  for (int column = 0; column < COLUMN_COUNT; column++) {
    if (strcmp(cells[column], column_names[column]) != 0) return "expected the header offset,elevation,zone,roughness";
  }
  return NULL;
}

static bool parse_number(const char *cell, double low, double high, double *number) {
  char *end;
  *number = strtod(cell, &end);
  return end != cell && *end == '\0' && low <= *number && *number <= high;
}

// A row starts a zone, unless it leaves both cells empty or repeats the current zone's.
static const char *enter_zone(Section *section, const char *name, const char *roughness_cell) {
  if (!*name && !*roughness_cell) return section->zone_count > 0 ? NULL : "the first point needs a zone";
  if (!*name || name[strspn(name, name_characters)]) return "a zone needs a name of letters, digits, - and _";

  // This is the range of Roughness in hydraulics.stet.
  double roughness;
  if (!parse_number(roughness_cell, 0.001, 10, &roughness)) return "roughness has to be from 0.001 to 10";

  const SectionZone *known = section_find_zone(section, name);
  if (!known) {
    section->zones[section->zone_count++] = (SectionZone){name, roughness};
    return NULL;
  }
  if (known != &section->zones[section->zone_count - 1]) return "an earlier zone has this name";
  return known->roughness == roughness ? NULL : "this zone already has another roughness";
}

static double last_offset(const Section *section) { return section->points[section->point_count - 1].offset; }

// The ranges allow for map coordinates and any datum on Earth, and keep every discharge finite.
static const char *add_point(Section *section, const char *cells[COLUMN_COUNT]) {
  SectionPoint point;
  if (!parse_number(cells[OFFSET], -1e7, 1e7, &point.offset)) return "an offset has to be a number within 10,000 km";
  if (!parse_number(cells[ELEVATION], -1e4, 1e4, &point.elevation)) {
    return "an elevation has to be a number within 10,000 m of the datum";
  }
  if (section->point_count > 0 && point.offset < last_offset(section)) return "offsets can't go backward";

  const char *reason = enter_zone(section, cells[ZONE], cells[ROUGHNESS]);
  if (reason) return reason;
  point.zone = section->zone_count - 1;
  section->points[section->point_count++] = point;
  return NULL;
}

static SectionError parse_survey(Section *section) {
  // Each line adds at most one point and one zone.
  size_t line_count = 1;
  for (const char *c = section->text; *c; c++) line_count += *c == '\n';
  section->points = resize(NULL, line_count * sizeof *section->points);
  section->zones = resize(NULL, line_count * sizeof *section->zones);

  char *rest = section->text;
  if (strncmp(rest, byte_order_mark, strlen(byte_order_mark)) == 0) rest += strlen(byte_order_mark);

  // A zone with no width holds no water, so its ground would slow none.
  SectionError no_width = {"the zone that starts here has no width", 0};
  double zone_start = 0;

  bool has_header = false;
  for (size_t line_number = 1; rest; line_number++) {
    char *line = next_piece(&rest, '\n');
    if (*line == '\0') continue;

    const char *cells[COLUMN_COUNT];
    const char *reason = split_cells(line, cells);
    if (is_spreadsheet_error(cells[OFFSET])) reason = "a spreadsheet's error is in place of an offset";
    else if (*cells[OFFSET] == '#') continue;

    size_t earlier_zones = section->zone_count;
    if (!reason) reason = has_header ? add_point(section, cells) : check_header(cells);
    if (reason) return (SectionError){reason, line_number};
    has_header = true;

    if (section->zone_count > earlier_zones) {
      if (earlier_zones > 0 && last_offset(section) == zone_start) return no_width;
      zone_start = last_offset(section);
      no_width.line = line_number;
    }
  }

  if (section->point_count < 3) return (SectionError){"a survey needs at least three points", 0};
  if (last_offset(section) == zone_start) return no_width;
  return (SectionError){NULL, 0};
}

bool section_load(Section *section, const char *path, SectionError *error) {
  *section = (Section){0};
  *error = (SectionError){read_text(path, &section->text), 0};
  if (!error->reason) *error = parse_survey(section);
  if (error->reason) section_free(section);
  return !error->reason;
}

void section_free(Section *section) {
  free(section->text);
  free(section->points);
  free(section->zones);
}

SectionZone *section_find_zone(const Section *section, const char *name) {
  for (size_t i = 0; i < section->zone_count; i++) {
    if (strcmp(section->zones[i].name, name) == 0) return &section->zones[i];
  }
  return NULL;
}

double section_bed(const Section *section) {
  double bed = section->points[0].elevation;
  for (size_t i = 1; i < section->point_count; i++) bed = fmin(bed, section->points[i].elevation);
  return bed;
}

double section_top(const Section *section) {
  return fmin(section->points[0].elevation, section->points[section->point_count - 1].elevation);
}
